// Types whole nights into the program, and compares all that it shows with night_model.tests.
import server/scenarios { move_clock, power_loss, start_command }
import ../main { with_desk }
import ../night_model { Ending, Model, Step }
import ./driver { replies_to }

// Types each step into the real program, and then compares all that it shows with the model.
fn expect_night(steps: [Step]) {
  with_desk(() => {
    var model = Model(), app = start_command("")
    move_clock(1h * (model.now - 18))
    var began = Clock.monotonic()
    for step in steps {
      // Typing takes time, and the model's clock stays on the hour.
      move_clock(began - Clock.monotonic())
      began = Clock.monotonic()
      if step is :set_clock(hour) { move_clock(1h * (hour - model.now)) }
      if step is :restart(ending) {
        match ending {
          :quit => app.type_text("quit\n")
          :killed => app.signal(:kill)
          :power_cut => power_loss()
        }

        expect app.wait_for_exit(1s) is not none
        app = start_command("")
      }

      // An answer to a question that wasn't asked would be read as a command.
      replies = replies_to(app, model.take_step(step))
      expect not replies.any(line => line.starts_with("There's no command"))
      expect replies_to(app, model.survey()) == model.report()
    }
  })
}

// It has every kind of step, and ends with a story in each of the last three states.
const full_night: List<Step> = [
  :join(:joanna),
  :conflict(:ann, :steel, :steel),
  :leave(:ann),
  :join(:ann),
  :file(:storm, :schools, 24, :dated(22, false)),
  :file(:storm, :schools, 24, :no_embargo),
  :file(:budget_cuts, :steel, 23, :undated(24)),
  :file(:budget, :steel, 23, :dated(25, false)),
  :next(:ann),
  :assign(:storm, :joanna),
  :edited(:budget),
  :edited(:storm),
  :headline(:storm, :quoted),
  :headline(:budget, :plain),
  :back(:budget, :quoted),
  :headline(:budget, :quoted),
  :conflict(:ann, :schools, :schools),
  :handover(:ann, :accented),
  :handover(:ann, :joanna),
  :handover(:ann, :joanna),
  :handover(:joanna, :ann),
  :next(:ann),
  :edited(:budget_cuts),
  :release(:storm, false),
  :release(:storm, true),
  :deadline(:budget, 25),
  :tag(:budget_cuts, :steel, :schools),
  :embargo(:budget, :dated(22, false), true),
  :embargo(:budget, :dated(22, true), false),
  :embargo(:budget, :undated(23), false),
  :embargo(:budget, :undated(23), true),
  :release(:budget, true),
  :set_clock(23),
  :restart(:power_cut),
  :clear(false),
  :spike(:budget_cuts, false),
  :join(:accented),
  :conflict(:accented, :cocoa, :cocoa),
  :assign(:budget_cuts, :joanna),
  :tag(:budget_cuts, :cocoa, :cocoa),
  :leave(:joanna),
  :link(:steel, :under, :schools, :steel),
  :link(:steel, :under, :cocoa, :cocoa),
  :link(:schools, :same, :steel, :steel),
  :unlink(:steel, :schools, false),
  :unlink(:steel, :schools, true),
  :unlink(:schools, :cocoa, true),
]

test "a full night is all there after a restart, however the run ended" with scenarios {
  expect_night(full_night + [:restart(each(Ending.all)), :release(:budget, true), :clear(true)])
}

test "a night that takes minutes to type still agrees with the model" with scenarios {
  expect_night(List.filled(600, Step.clear(false)) + full_night)
}

type Opening = Size where it <= full_night.size

// Random steps seldom get a story to its release, so some of the full night is taken first.
test "a typed night agrees with a plain model" (opening: Opening, steps: List<Step>)
    with scenarios {
  set_time_limit(120s)
  expect_night(full_night[..opening] + steps + [:restart(:power_cut)])
}
