import ./calendar { evening, morning }
import ./household { Pin }
import ./kitchen { family, friday, monday, recipe, serve, thursday, wednesday }
import ./planner { plan }
import ./rollover { caught_up }
import ./ticking { tick_job }

test "a household reads back from JSON, unless its menu names a dish that isn't there" {
  var home = family()
  serve(edit home, recipe("Stew"), [monday])
  text = json.encode(home)
  expect json.try_decode<Household>(text) == home
  expect json.try_decode<Household>(text.replace(`"main"},3]`, `"main"},9]`)) is none
}

test "a household that an earlier build saved is still read" {
  var home = family()
  serve(edit home, recipe("Stew"), [monday])
  unchosen = json.encode(home).replace(`"own_minutes":[],"pins":[],"made":[],`, "")
  expect not unchosen.contains("own_minutes") and json.try_decode<Household>(unchosen) == home
  unmarked = unchosen.replace(`,"marks":[]`, "")
  expect not unmarked.contains("marks") and json.try_decode<Household>(unmarked) == home
  earlier = unmarked.replace(`"used_this_week":[]`, `"cooked_this_week":[3]`)
  expect earlier.contains("cooked_this_week") and json.try_decode<Household>(earlier) == home
}

test "what the build before pins saved, with its used ingredients, is still read" {
  saved = `{"now":{"day":20878,"is_evening":false},"children":[[1,{"name":"Ren"}],`
    + `[2,{"name":"Hana","excluded":["egg"]}]],"dishes":[[3,{"name":"Stew","course":"main",`
    + `"batch_size":4,"prep_minutes":10,"keeping":{"fridge_days":2},"ingredients":`
    + `[{"name":"carrot","amount":1.00}]}]],"menu":[[{"box":{"day":20878,"child":1},`
    + `"compartment":"main"},3]],"stock":[{"dish_id":3,"cooked_on":20877,"place":"fridge",`
    + `"portions":4}],"used_this_week":[{"name":"carrot","amount":1.00,"unit":"piece",`
    + `"aisle":"produce"}],"next_id":4}`
  var home = family()
  serve(edit home, recipe("Stew"), [monday])
  expect json.try_decode<Household>(saved) == caught_up(home, morning(monday))
}

test "lots, pins and ticked jobs that an earlier build saved are still read" {
  var home = family()
  dish_id = serve(edit home, recipe("Stew"), [monday])
  tick_job(edit home, plan(home)[0], 0)
  home.add_pin(Pin { dish_id, session: home.now, portions: 2 })
  var earlier = json.encode(home)
  for field in [`,"former_recipes":[]`, `,"held_for":[]`, `,"put_off":[]`] {
    expect earlier.contains(field)
    earlier = earlier.replace(field, "")
  }

  expect read_household(earlier) == home
}

// Sunday prep thaws the old portion for Monday, and its ticked job has chilled one for Wednesday.
// Friday's box has been put off.
test "the holds that a tick saved still keep its card" {
  stew = `{"name":"Stew","batch_size":1,"prep_minutes":10,"keeping":`
    + `{"fridge_days":3,"freezer_days":14}}`
  mondays = `{"box":{"day":20878,"child":1},"compartment":"main"}`
  wednesdays = `{"box":{"day":20880,"child":1},"compartment":"main"}`
  fridays = `{"box":{"day":20882,"child":1},"compartment":"main"}`
  saved = [
    `{"now":{"day":20877,"is_evening":true},"children":[[1,{"name":"Ren"}]],`,
    `"dishes":[[3,` + stew + `]],`,
    `"menu":[[` + mondays + `,3],[` + wednesdays + `,3],[` + fridays + `,3]],`,
    `"stock":[{"dish_id":3,"cooked_on":20870,"place":"freezer","portions":1,`,
    `"held_for":[` + mondays + `]},`,
    `{"dish_id":3,"cooked_on":20877,"place":"fridge","portions":1,`,
    `"held_for":[` + wednesdays + `]}],`,
    `"made":[{"dish_id":3,"dish":` + stew + `,"session":{"day":20877,"is_evening":true},`,
    `"portions":1,"shares":{"packed":0,"chilled":1,"frozen":0,"left_over":0},"row":0,`,
    `"put_off":[[` + fridays + `,3]]}],"next_id":4}`,
  ]

  batches = plan(read_household(saved.join("")) else panic("it can't be read"))
  expect batches.map(batch => batch.servings.map(serving => serving.cell.box.day))
    == [[monday], [wednesday], [friday]]
  expect batches[2].cooked == evening(thursday)
}
