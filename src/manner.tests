fn Manner.phrases(self) -> List<Text> {
  [
    @greeting,
    @greeting_for_tamsin,
    @at_a_loss,
    @obliging,
    @reasoning,
    @puzzled,
    @unmoved,
    @refusal,
    @account,
    @account_of_escape,
    @account_of_survival,
  ]
}

test "no two lights share a phrase or an account" {
  phrases = Light.all.flat_map(light => of(light).phrases())
  expect Set.of(phrases).size == phrases.size
}

test "an account mentions nothing from a dark bank" {
  light = each(Light.all)
  (bank, detail) = each(
    (sky.Bank.names, "six"),
    (sky.Bank.eyes, "cabins"),
    (sky.Bank.procedure, "signed out"),
    (sky.Bank.log, "lock four"),
    (sky.Bank.grief, "voices"),
    (sky.Bank.home, "supper"),
  )
  expect light.shines_on(bank)
    or not of(light).phrases().any(phrase => phrase.lower_ascii().contains(detail))
}
