// The notes that are open.
import ../examples/examples

pub live text: Text = examples.council
