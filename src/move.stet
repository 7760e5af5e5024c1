// What a hint of either kind says to do: wait for a light, and then give a prompt.
import ./notebook { Notebook }
import ./reason { Prompt }
import ./sky { Light }

pub data Move { light: Light, prompt: Prompt }

pub spec fn Move.is_allowed_by(self, notebook: Notebook) -> Bool {
  if @prompt is :repeat(fact) { notebook.has(fact) } else { true }
}
