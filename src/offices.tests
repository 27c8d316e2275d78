import server/scenarios { anonymous, kill, start }
import ./desk { add_office, reader, refusal, with_server }

with scenarios

test "an office's code can only be used once, even after a crash" {
  with_server(() => {
    expect add_office("OUN").status() == 201
    kill()
    start([])
    expect refusal(add_office("OUN")) == "409 code_taken"
  })
}

test "a code has only one spelling" {
  with_server(() => {
    for code in ["", "oun", "O N", "ÖUN"] { expect add_office(code).status() == 400 }
  })
}

test "a stranger can't add an office" {
  with_server(() => {
    office = `{"code":"OUN","name":"Norman"}`
    guesser = anonymous().with_header("authorization", "Bearer [REDACTED]")
    expect anonymous().post("/offices", office).status() == 401
    expect guesser.post("/offices", office).status() == 401
  })
}

test "offices are listed in pages" {
  with_server(() => {
    for code in ["TSA", "AMA", "OUN"] { _ = add_office(code) }
    rae = reader("Rae")
    first = rae.get("/offices?limit=2")
    expect first.int_at("items.size") == 2 and first.text_at("items.0.code") == "AMA"

    last = rae.get("/offices?limit=2&from={first.text_at("next")}")
    expect last.body == `{"items":[{"code":"TSA","name":"Office TSA"}]}`
  })
}

test "there can be 500 offices, and no more" {
  with_server(() => {
    for i in 0..500 { expect add_office("O{i}").status() == 201 }
    expect refusal(add_office("OUN")) == "409 too_many_offices"
  })
}
