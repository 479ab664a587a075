import router
import site
import widgets/dialog
import widgets/shortcuts
import widgets/toasts
import widgets/tooltips
import ./entries
import ./files
import ./navigation
import ./store
import ./undo_keys
import ./views/arrange_dialog { ArrangeDialog }
import ./views/field_dialog { AddCropDialog, AddFieldDialog }
import ./views/masthead { Masthead }
import ./views/outline_panel { OutlinePanel }
import ./views/workspace { Workspace }

// Nothing but Undo and Redo saves a farm unchecked, and only opening another farm may lose a field.
claim never uses store.replace_with except [store.take_change, store.open_another]
claim never uses store.keep except [store.replace_with]
claim never uses Storage.set except [store.keep, store.step_back, store.step_forward]

// The farm that another replaces is one that the page can make again, or the very one that the
// person agreed to lose.
claim before store.open_another(_, gone) {
  files.is_untouched(farm: gone) returned true or files.agrees_to_replace(farm: gone) returned true
}

const config = site.Config { base: "./" }

task guard_unsaved_work {
  run while entries.is_unfinished or store.has_failed_to_save

  await router.ask_before_leaving("Leave without saving?")
}

view Page() {
  var listener = shortcuts.Listener()

  fn press(key: KeyEvent) {
    if @listener.press(key, undo_keys.commands) is some(step) { undo_keys.run(step) }
  }

  <entries.Watched
    class="page"
    on.keydown={press(event)}
    on.beforeinput={undo_keys.keep_to_own_box(event)}
  >
    <Masthead/>
    <OutlinePanel/>
    <Workspace/>
    match navigation.dialog {
      some(:add_field) => <AddFieldDialog/>
      some(:add_crop(field)) => <AddCropDialog field={field}/>
      some(:arrange) => <ArrangeDialog on.close={navigation.close_dialog()}/>
      none => {}
    }
    <dialog.ConfirmDialog/>
    <toasts.ToastList/>
    <tooltips.Tooltips/>
  </entries.Watched>
}
