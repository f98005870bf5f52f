import ./drawing/picture { Picture }
import ./rules/example
import ./rules/mine { Mine }
import ./views/sheet { Sheet }

live picture = Picture(Mine(example.plan()), [0, 1, 2, 3])

view Page() {
  <main><Sheet picture={@picture} title="The Old Salt Works"/></main>
}
