import ./command
import ./notebook { notebook_of }
import ./reason { Prompt }
import ./visits { lines_to_type }

// The proof that the hints win is about commands. This shows that what a hint prints is read as
// them.
test "every hint, typed as it's printed, makes its move" {
  now = each(Light.all)
  notebook = notebook_of(each(copy Fact.all[..], Fact.all.reversed()))
  prompts = Topic.all.map(topic => Prompt.ask(topic))
    + Fact.all.map(fact => Prompt.repeat(fact))
    + [Prompt.dock]
  for light in Light.all {
    for prompt in prompts {
      lines = lines_to_type(advice(notebook, now, Move { light, prompt }))
      commands = lines.map(line => command.parse(line, notebook))
      if light == now {
        expect commands == [:talk(prompt)]
      } else {
        expect commands == [:wait(:light(light)), :talk(prompt)]
      }
    }
  }
}
