// The keys that change the errand.
import ../desk
import ./card_tree

pub fn remove_card(key: KeyEvent) {
  if key.key is not "Delete" | "Backspace" { return }
  if is_in_menu() or card_tree.are_keys_on_unselected_card() { return }
  card = desk.selected else return
  desk.remove(card.id)
  key.prevent_default()
}

pub fn undo_or_redo(key: KeyEvent) {
  if key.key is not "z" | "Z" or not (key.ctrl or key.meta) { return }
  if key.in_text_field or is_in_menu() { return }
  if key.shift { desk.redo_change() } else { desk.undo_change() }
  key.prevent_default()
}

// An open menu is inside the desk, so its keys come here too.
fn is_in_menu() -> Bool { not Window.find("[role=menu]:focus-within", "id").is_empty() }
