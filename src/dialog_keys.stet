// What a dialog does with the keys that it has no use for.
import extra/term_ui as ui

// Call this after the dialog's own keys. term_ui suspends at Ctrl-Z and quits at Ctrl-C, but only
// if the view doesn't take them. So this takes every key but Ctrl-C, which has to keep quitting.
//
// Help doesn't call it, since it leaves Page Up and Page Down for term_ui to scroll with.
pub fn ignore_the_rest() { ui.on_event(event => event is not :key(:char('c'), :ctrl)) }
