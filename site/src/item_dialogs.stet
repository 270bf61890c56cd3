// The dialogs in which a supervisor adds an item and edits one.
import editing { Draft }
import widgets/dialog
import widgets/toasts
import ../../share/item { Details, Listed }
import ../../src/produce
import ./layout { Field }

// This stays open after a save, since items are usually entered several at a time.
pub view AddItemDialog(on.close) {
  var draft = Draft<Details>.blank()

  <dialog.Dialog aria-label="Add an item" on.close={on.close()}>
    <form
      edits={edit @draft}
      key={1}
      on.submit={
        name = Text(@draft.name.text().trim())
        await Server.produce.add(form)
        toasts.show("Added {name}.", kind: :success)
        form.reset()
        Window.focus("item-name")
      }
    >
      <h2>"Add an item"</h2>
      <ItemFields item={edit @draft}/>
      <footer>
        <button type="button" on.click={on.close()}>"Done"</button>
        <button class="primary">"Add"</button>
      </footer>
    </form>
  </dialog.Dialog>
}

pub view EditItemDialog(item: Listed, on.close) {
  var draft = Draft.of(item.details())

  <dialog.Dialog aria-label="Edit an item" on.close={on.close()}>
    <form
      edits={edit @draft}
      key={item.id}
      on.submit={
        await Server.produce.update(item.id, form)
        await on.close()
      }
    >
      <h2>"Edit {item.name}"</h2>
      <ItemFields item={edit @draft}/>
      if @draft.code.text() != item.code {
        <p class="alert warning">
          "Cashiers who know {item.code} will have to learn the new code."
        </p>
      }
      <footer>
        <button type="button" on.click={on.close()}>"Cancel"</button>
        <button class="primary">"Save"</button>
      </footer>
    </form>
  </dialog.Dialog>
}

view ItemFields(edit item: Draft<Details>) {
  <Field label="Name" id="item-name" value={edit @item.name} required autofocus autocomplete="off"/>
  <div class="field-pair">
    <Field label="Code" inputmode="numeric" value={edit @item.code} required autocomplete="off"/>
    <Field label="Sold a week" inputmode="numeric" value={edit @item.weekly_sales} required/>
  </div>
  <p class="muted">"A rough count is enough. Enter 0 while an item is out of season."</p>
}
