# lenses
A bytecode machine for lenses: programs that turn a restaurant's menu into an app's view, and carry edits back without losing anything that the view hides.
