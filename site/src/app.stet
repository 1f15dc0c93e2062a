import ./rules/exercise { Exercise }
import ./rules/job { first_racking }
import ./scene/picture { Picture }

var exercise = Exercise(first_racking())

view Page() {
  <main class="dark"><Picture exercise={@exercise}/></main>
}
