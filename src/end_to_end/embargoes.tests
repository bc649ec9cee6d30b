// Giving a story an embargo, moving it, and waiting for it to lift.
import server/scenarios { move_clock, run_command, start_command }
import ../main { with_desk, with_desk_in, with_late_desk }
import ./driver { exchange, expect_dialog }
import ./setups { evening, filing, readying }

test "a story isn't filed if its embargo is blank or can't be read" with scenarios {
  embargo = each("", "6am", "no")
  with_desk(() => {
    result = run_command("", input: "file storm\nAP\nweather\n22:00\n{embargo}\nlist\n")
    expect result.stdout.ends_with("Nothing has changed.\nNo stories are on the desk.\n")
  })
}

test "an embargo is judged by the clock at the moment of the yes" with scenarios {
  with_desk(() => {
    app = start_command("")
    held = "No: that story is under embargo until Tue 00:01."
    exchange(app, evening() + readying("budget"), "budget is ready for release (bo).")
    move_clock(6h)
    exchange(app, "release budget\n", held)
    move_clock(1m)
    exchange(app, "release budget\n", "Release budget? [y/N]")
    move_clock(-1m)
    exchange(app, "y\n", held)
    move_clock(1m)
    exchange(app, "release budget\ny\n", "budget has been released.")
  })
}

test "an embargo can be extended freely, but shortening it takes a yes" with scenarios {
  transcript = """
    > embargo budget
    budget is waiting to be assigned.
    Embargo (a time, or none):
    > 06:00
    budget has an embargo until Tue 06:00.
    > embargo budget
    budget is waiting to be assigned.
    Embargo (a time, or none):
    > 05:59
    budget is under embargo until Tue 06:00. Has that been cut short? [y/N]
    > n
    The embargo stands.
    > embargo budget
    budget is waiting to be assigned.
    Embargo (a time, or none):
    > none
    budget is under embargo until Tue 06:00. Has that been cut short? [y/N]
    > y
    budget has no embargo.
    > deadline budget
    budget is waiting to be assigned.
    Deadline:
    > 19:00
    budget is due at Mon 19:00.
    > list
    SLUG    DUE        STATE  EDITOR  WATCH
    budget  Mon 19:00  filed  -
    storm   Mon 21:00  filed  -
    """
  with_desk(() => expect_dialog(transcript, after: evening()))
}

test "a story is only filed with a lifted embargo after a yes" with scenarios {
  questions = """
    From (reporter or wire):
    > AP
    Subjects:
    > police
    Deadline:
    > 23:30
    Embargo (a time, or none):
    """
  with_late_desk(() => expect_dialog("""
    > file fire
    {questions}
    > 2027-01-07 00:01
    An embargo until Thu 00:01 has already lifted. Is that right? [y/N]
    > n
    Nothing has changed.
    > list
    No stories are on the desk.
    > file fire
    {questions}
    > 2027-01-07 00:01
    An embargo until Thu 00:01 has already lifted. Is that right? [y/N]
    > y
    Filed.
    Slug      fire
    From      AP
    Subjects  police
    Deadline  Thu 23:30
    Embargo   Thu 00:01
    State     filed
    Editor    -
    > file flood
    {questions}
    > 00:01
    Filed.
    Slug      flood
    From      AP
    Subjects  police
    Deadline  Thu 23:30
    Embargo   Fri 00:01
    State     filed
    Editor    -
    """))
}

test "putting a lifted embargo in place of a live one takes two yeses" with scenarios {
  asking = """
    > embargo fire
    fire is waiting to be assigned.
    Embargo (a time, or none):
    > 2027-01-07 22:00
    An embargo until Thu 22:00 has already lifted. Is that right? [y/N]
    """
  transcript = """
    {asking}
    >
    Nothing has changed.
    {asking}
    > y
    fire is under embargo until Fri 06:00. Has that been cut short? [y/N]
    > n
    The embargo stands.
    {asking}
    > y
    fire is under embargo until Fri 06:00. Has that been cut short? [y/N]
    > y
    fire has an embargo until Thu 22:00.
    > deadline fire
    fire is waiting to be assigned.
    Deadline:
    > 2027-01-07 22:00
    fire is due at Thu 22:00.
    """
  with_late_desk(() => expect_dialog(transcript, after: filing("fire", "police", "23:30", "06:00")))
}

test "an embargo is questioned if it lifted while the slot was typing it" with scenarios {
  with_late_desk(() => {
    app = start_command("")
    exchange(app, "file fire\nAP\npolice\n23:30\n", "Embargo (a time, or none):")
    move_clock(5m)
    question = "An embargo until Thu 23:05 has already lifted. Is that right? [y/N]"
    exchange(app, "2027-01-07 23:05\n", question)
  })
}

test "a time that the clocks jumped over is tomorrow's embargo, but today's deadline"
    with scenarios {
  transcript = """
    > find fire
    Slug      fire
    From      AP
    Subjects  news
    Deadline  Sun 01:30
    Embargo   Mon 02:30
    State     filed
    Editor    -
    > list
    SLUG  DUE        STATE  EDITOR  WATCH
    fire  Sun 01:30  filed  -       late, embargo Mon 02:30
    """
  with_desk_in("EST5EDT,M3.2.0,M11.1.0", () => {
    // It's then 03:10 on Sunday 14 March in New York, ten minutes after the jump from 02:00.
    move_clock(24h * 13 - 110m)
    expect_dialog(transcript, after: filing("fire", "news", "02:30", embargo: "02:30"))
  })
}
