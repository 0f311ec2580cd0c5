// Claims about several calls in a row, made only through what a compositor can see.

import ./arbiter { Arbiter, Time, WindowId, Workspace }

// The user launches a slow application and types a password elsewhere. Whatever the times are, and
// however the application then arrives, the password's next key goes to the same window or to none.
pub fn slow_application_arrives(
  edit seat: Arbiter,
  launched_at: Time,
  typed_at: Time,
  window: WindowId,
  workspace: Workspace,
  dialog: WindowId,
  owner: WindowId,
  is_modal: Bool,
) {
  claim seat.focus() == (old seat).focus()
    or (seat.focus() is none and is_modal and (old seat).focus() == owner)

  launch = seat.launch(launched_at)
  seat.type_key(typed_at)

  _ = seat.open_window(window, workspace, launch)
  _ = seat.activate(window, launch)
  _ = seat.open_dialog(dialog, owner, is_modal, launch)
}
