import widgets/dialog
import widgets/toasts
import ./carving
import ./change { Change }
import ./examples
import ./notices
import ./numbering
import ./receipts
import ./run { Run }
import ./saved
import ./selection
import ./step { Step }
import ./typing/invalid  // These two have only tasks, which run because they're imported.
import ./typing/undo
import ./views/plan_form { PlanForm }
import ./views/shelf_bar { ShelfBar }
import ./views/workshop { Workshop }

// A print is deleted, or a pass taken off a sheet, only when the publisher has just said so.
// Change.apply claims that no other change does either.
claim before saved.save(change, _) {
  if change is :remove(_) | :step(_, :take_back(_, _), _, _) { dialog.confirm returned true }
}

claim never uses Run.take_back except [Change.apply, Step.try_on]

// Nothing writes the shelf except saved.stet, so no handler can go around the shelf's claims.
claim never uses Storage.set except [
  saved.save,
  saved.move_old_shelf,
  selection.open,
  notices.tell_of_loss,
  notices.show_loss,
  notices.hold,
  receipts.leave,
  receipts.throw_away,
]

// No handler can carve the block without the check of what that would cost.
claim never uses Run.carve except [carving.carve, examples.first_shelf]

// Nor can one number a run without comparing it with the draft that was shown.
claim never uses Run.number_edition except [numbering.number, examples.first_shelf]
claim never uses Run.end_early except [numbering.number]

view Page() {
  var is_planning = false

  <ShelfBar on.plan={@is_planning = true}/>
  <main>
    if saved.is_unreadable {
      <p class="alert danger" role="alert">
        "The prints that were saved here can't be read, so these are the examples. "
        "Open a backup if you have one."
      </p>
    }
    if saved.is_out_of_date {
      <div class="alert danger out-of-date" role="alert">
        <p>
          "This window is out of date, since another has saved, and it takes no more changes. "
          "Its own latest changes aren't saved. To keep a print as it's shown here, download a backup."
        </p>
        <button on.click={saved.discard_unsaved()}>"Discard the unsaved changes"</button>
      </div>
    } else if saved.has_failed {
      <p class="alert danger" role="alert">
        "Your latest changes aren't saved, and will be lost when this tab closes. "
        "Download a backup of each print that you've changed. Deleting an old print may make room."
      </p>
    }
    if selection.open_project is some(project) {
      <Workshop key={project.id} project={project}/>
    } else {
      <div class="empty">
        <h1>"No prints yet"</h1>
        <p>"Plan the inks and the size of an edition, and its sheets will be hung here."</p>
        <button class="primary" on.click={@is_planning = true}>"Plan a print"</button>
      </div>
    }
  </main>
  if @is_planning {
    <PlanForm key={0} project={none} on.close={@is_planning = false}/>
  }
  <dialog.ConfirmDialog/>
  <toasts.ToastList/>
}
