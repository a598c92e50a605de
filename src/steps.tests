import ./samples { call, on, use }

test "a step is one flat object, whose offset and duration have defaults" {
  expect json.decode_strict<Step>(`{"do":"on","equipment":"camera"}`) == on(0, "camera")
  expect json.decode_strict<Step>(`{"do":"use","equipment":"camera","command":"work"}`)
    == use(0, "camera", 1)
  expect json.encode(call(5, "scan")) == `{"do":"call","after":5,"routine":"scan"}`
}

test "a step's times are whole seconds within a day, and it has no stray fields" {
  text = each(
    `{"after":1.5,"do":"wait","seconds":1}`,
    `{"after":-1,"do":"wait","seconds":1}`,
    `{"do":"wait","seconds":86401}`,
    `{"do":"use","equipment":"camera","command":"work","seconds":0}`,
    `{"afer":5,"do":"wait","seconds":1}`,
    `{"do":"on","equipment":"camera","seconds":5}`,
    `{"do":"jump"}`,
  )
  expect json.decode_strict<Step>(text) fails json.Error { .. }
}

test "a step reads back as it was saved" (step: Step) {
  expect json.decode_strict<Step>(json.encode(step)) == step
}
