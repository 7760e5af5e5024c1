import ./command { Command }
import ./reason { Prompt }

// The proof that the hints win is about commands. This shows that what a hint prints is read as
// them.
test "every hint, typed as it's printed, makes its move" {
  now = each(Light.all)
  var notebook = Notebook()
  for fact in each(copy Fact.all[..], Fact.all.reversed()) {
    notebook.record(Memory { fact, bank: :log })
  }

  prompts = Topic.all.map(topic => Prompt.ask(topic))
    + Fact.all.map(fact => Prompt.repeat(fact))
    + [Prompt.dock]
  for light in Light.all {
    for prompt in prompts {
      var commands = List<Command>()
      for at, part in advice(notebook, now, Move { light, prompt }).split('"').list() {
        if at % 2 == 1 { commands.push(command.parse(part, notebook)) }
      }

      if light == now {
        expect commands == [:talk(prompt)]
      } else {
        expect commands == [:wait(:light(light)), :talk(prompt)]
      }
    }
  }
}
