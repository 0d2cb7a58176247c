// The figures of all the raccoons in the current scene, as a table.
import fields
import extra/data_table
import ./cast { DinerId, RaccoonId }
import ./diner { Part }
import ./film
import ./follow_button { FollowButton }
import ./going_up
import ./stack { Figures, Stack }

pub data Entry {
  name: Text,
  diner: Text,
  diner_id: DinerId,
  part: Part,
  points: Int,
  ounces: Int,
  passes_for: Text,
  excuse: Text,
}

pub Entry is fields.Fields

fn entry_for(stack: Stack, figures: Figures) -> Entry {
  Entry {
    name: figures.name,
    diner: stack.name,
    diner_id: stack.id,
    part: figures.part,
    points: figures.points,
    ounces: figures.ounces(),
    passes_for: if stack.is_toppled() { "A hat" } else { figures.part.title },
    excuse: figures.excuse,
  }
}

pub view Notebook() {
  live entries = film.stacks.flat_map(stack => stack.crew.map(figures => entry_for(stack, figures)))
  live columns = [
    data_table.column("name", "Raccoon"),
    data_table.column("diner", "Diner"),
    data_table.column("passes_for", "Passes for"),
    data_table.column("points", "Points", numeric: true),
    data_table.column("ounces", "Stolen (oz)", numeric: true),
    data_table.column("excuse", "Excuse", sortable: false),
  ]
  live table = data_table.table(@entries, entry => entry.name, @columns, default_sort: "-ounces")

  <section class="notebook">
    <header>
      <div>
        <h2>"The inspector's notebook"</h2>
        <p>"Every raccoon after scene {Int(film.scene) + 1}, “{film.scene.title}.”"</p>
      </div>
      <data_table.Search table={@table} label="Search the notebook"/>
    </header>
    <data_table.Table table={@table} label="Raccoons" cards={false}>
      view cell(entry, field) {
        if field == "name" {
          <span class="name">
            <FollowButton
              raccoon={RaccoonId { diner: entry.diner_id, part: entry.part }}
              name={entry.name}
              on.follow={going_up.to_name_tag()}
            />
            {entry.name}
          </span>
        } else {
          "{@table.cell_text(entry, field)}"
        }
      }
    </data_table.Table>
    <footer><data_table.Footer table={@table}/></footer>
  </section>
}
