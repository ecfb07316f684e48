// The less common things to do with a worksheet.
import calls { Seen }
import editing { Draft }
import icons { Icon }
import router
import widgets/dialog
import widgets/menus
import ../../src/worksheet { Application, Premises }
import ../../src/worksheets { OwnWorksheet }
import ./layout { Field }

// `seen` includes any changes that are still being saved.
pub view WorksheetMenu(sheet: OwnWorksheet, seen: Seen<Application>) {
  var is_renaming = false

  action make_copy() {
    skip if running

    copy_id = await Server.worksheets.duplicate(sheet.id)
    router.push("/worksheets/{copy_id}")
  }

  action delete() {
    skip if running

    title = "Delete {seen.value.premises.name}?"
    if await dialog.confirm(
      title,
      detail: "This can't be undone.",
      accept: "Delete",
      is_destructive: true,
    ) {
      await Server.worksheets.delete(sheet.id, seen)
      router.replace("/worksheets")
    }
  }

  <menus.Menu aria-label="More" class="icon">
    view label() { <Icon name={icons.ellipsis}/> }
    if sheet.is_editable {
      <menus.MenuItem on.click={@is_renaming = true}>"Change name or address"</menus.MenuItem>
    }
    <menus.MenuItem on.click={make_copy()}>"Make a copy"</menus.MenuItem>
    <menus.MenuItem on.click={Window.print()}>"Print"</menus.MenuItem>
    if sheet.status is :draft {
      <menus.MenuItem on.click={delete()}>"Delete draft"</menus.MenuItem>
    }
  </menus.Menu>
  if @is_renaming {
    <PremisesDialog id={sheet.id} premises={seen.value.premises} on.close={@is_renaming = false}/>
  }
}

view PremisesDialog(id: Text, premises: Premises, on.close) {
  var draft = Draft.of(premises)

  <dialog.Dialog aria-label="Name and address" on.close={on.close()}>
    <h2>"Name and address"</h2>
    <form
      edits={edit @draft}
      key={id}
      on.submit={
        await Server.worksheets.set_premises(id, form)
        on.close()
      }
    >
      <Field label="Business or venue" value={edit @draft.name} required autofocus/>
      <Field label="Address and floor" value={edit @draft.address} required/>
      <footer>
        <button type="button" on.click={on.close()}>"Cancel"</button>
        <button class="primary">"Save"</button>
      </footer>
    </form>
  </dialog.Dialog>
}
