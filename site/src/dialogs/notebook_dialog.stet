// The dialog that shows what the page has learned about her.
import widgets/dialog
import widgets/tabs
import ../state/fresh_start
import ./eye_table { EyeTable }
import ./leaf_dialog { LeafDialog }
import ./sample_book { SampleBook }

table Section | title: Str {
  eye         | "Your eye"
  book        | "Sample book"
}

pub view NotebookDialog(on.close) {
  var section = Section.eye

  <LeafDialog title="Notebook" on.close={on.close()}>
    <tabs.Tabs
      id="notebook"
      aria-label="Sections"
      items={Section.all}
      selected={@section}
      on.select={@section = value}
    >
      view label(item) { {item.title} }
    </tabs.Tabs>
    <tabs.Panel id="notebook">
      match @section {
        :eye => <EyeTable/>
        :book => <SampleBook/>
      }
    </tabs.Panel>
    <footer>
      <small>"The notebook is kept in this browser only."</small>
      <button class="ghost small" on.click={await start_over()}>"Start over"</button>
    </footer>
  </LeafDialog>
}

fn start_over() {
  detail = "This erases your notebook, your sample book and the marks on this pattern."
  if await dialog.confirm("Start over?", detail: detail, accept: "Erase", is_destructive: true) {
    fresh_start.start_over()
  }
}
