import ./samples { chars_in }

const sample = """
  \{"pre_money": 8000000, "pool_percent": 12.5,
   "investor": \{"name": "Fund", "amount": 2000000},
   "holders": [\{"name": "Ada", "shares": 900}],
   "notes": [\{"name": "Angel", "amount": 100.25, "discount_percent": 20, "cap": 5000}]}
  """

// Returns the message for the sample with one piece of it changed.
fn complaint(from: Str, to: Str) -> Text {
  _ = parse(sample.replace(from, to)) catch e { return "{e}" }
  "accepted"
}

test "amounts and percentages are read exactly" {
  expect parse(sample) == Terms {
    pre_money: 8_000_000,
    investor: Investor { name: "Fund", amount: 2_000_000 },
    pool_percent: 12.5,
    holders: [Holder { name: "Ada", shares: 900 }],
    notes: [Note { name: "Angel", amount: 100.25, discount_percent: 20, cap: 5000 }],
  }

  expect Percent.units(hundred_percent) == 100
}

test "a note needs neither a discount nor a cap" {
  expect parse(sample.replace(`, "discount_percent": 20, "cap": 5000`, "")).notes
    == [Note { name: "Angel", amount: 100.25, discount_percent: 0, cap: none }]
}

test "only a note with a cap can leave the pool out of it" {
  cap = `"cap": 5000`
  no_cap = each("", `"cap": null, `)
  expect complaint(cap, no_cap + `"cap_excludes_pool": true`)
    == `"notes[0]": cap_excludes_pool needs a cap`
  expect complaint(cap, no_cap + `"cap_excludes_pool": false`) == "accepted"
  expect complaint(cap, `"cap_excludes_pool": true, ` + cap) == "accepted"
}

test "an unused pool is a whole number, from 0 up to what a holder may have" {
  with_pool = `12.5, "unused_pool": `
  shares = each(0, 1, Int.max_value())
  expect parse(sample.replace("12.5", "{with_pool}{shares}")).unused_pool == shares
  expect parse(sample).unused_pool == 0

  expect complaint("12.5", with_pool + "-1") == `"unused_pool": can't be negative`
  wrong = each("1.5", "9223372036854775808", `"5"`, "true", "null", "[]")
  expect complaint("12.5", with_pool + wrong).starts_with(`"unused_pool": `)
}

test "a mistake is reported with its place" {
  expect complaint("8000000", "0") == `"pre_money": must be more than 0`
  expect complaint("8000000", "1e30") == `"pre_money": is out of range`
  expect complaint("12.5", "-1") == `"pool_percent": can't be negative`
  expect complaint(`{"name": "Ada", "shares": 900}`, "")
    == `"holders": must list at least one holder`
  expect complaint("Ada", " ") == `"holders[0].name": can't be blank`
  expect complaint("900", "0") == `"holders[0].shares": must be more than 0`
  expect complaint("900", "1.5") == `"holders[0].shares": must be a whole number`
  expect complaint("100.25", "100.255")
    == `"notes[0].amount": must have at most 2 digits after the point`
  expect complaint(": 20,", ": 100,")
    == `"notes[0].discount_percent": must be at least 0 and less than 100`
  expect complaint("5000", "0") == `"notes[0].cap": must be more than 0`
  expect complaint("5000", `5000, "cap": 6000`) == `"notes[0].cap": appears twice`
  expect complaint("cap", "cpa") == `"notes[0]": line 4: cpa isn't allowed here. Did you mean cap?`
}

test "a name that's only a text direction mark is blank" {
  expect complaint("Ada", `\u200e`) == `"holders[0].name": can't be blank`
}

// Spaces, controls, formatting codes and accents with no letter to sit on, and then the Hangul
// fillers and the empty Braille cell, which Unicode counts as letters and a symbol.
fn invisible_chars() -> List<Char> {
  ["Z", "Cc", "Cf", "Mn", "Me"].flat_map(category => chars_in(category))
    + "\u{115f}\u{1160}\u{3164}\u{ffa0}\u{2800}".char_list()
}

test "anyone's name is accepted just when some of it can be seen" {
  (name, path) = each((`"Ada"`, "holders[0]"), (`"Angel"`, "notes[0]"), (`"Fund"`, "investor"))
  visible = "Aé7?$山שع😀\u{f8ff}".char_list()
  for at, char in invisible_chars() {
    for blank in ["{char}", "{char} {char}"] {
      expect complaint(name, json.quote(blank)) == "\"{path}.name\": can't be blank"
    }

    expect complaint(name, json.quote("{char}{visible[at % visible.size]}{char}")) == "accepted"
  }
}

// Where a value is in the terms, as a Tree's steps and as a complaint names it.
data Place { steps: List<Text> = [], path: Text = "" }

// Only dollars are encoded with two places, so this would find a new field of dollars too.
fn dollars_in(tree: json.Tree, place: Place) -> List<(Place, Text)> {
  var found = List<(Place, Text)>()
  match tree {
    :number(number) => if number.source.cut('.').1?.size == 2 { found.push((place, number.source)) }
    :list(items) => for at, item in items {
      inner = Place { steps: place.steps + ["{at}"], path: "{place.path}[{at}]" }
      found.append(dollars_in(item, inner))
    }
    :object(fields) => for at, name in fields.names {
      inner = Place { steps: place.steps + [name], path: "{place.path}.{name}".trim_prefix(".") }
      found.append(dollars_in(fields.values[at], inner))
    }
    else => {}
  }

  found
}

// An empty string marks the place, since no name can be one.
fn respelled(tree: json.Tree, place: Place, spelling: Str) -> Text {
  var changed = copy tree
  expect changed.put_at(place.steps.map(step => step[..]), json.from_text(""))
  changed.json().replace(`:""`, ":{spelling}")
}

// The reader takes dollars in quotes too, where the point may be an escape.
fn bare_and_quoted(number: Str) -> List<Text> {
  [number, json.quote(number), json.quote(number).replace(".", `\u002e`)]
}

test "any dollars may have two places or an exponent, and no more places without one" (
  given: Terms,
  extra_zeros: u8,
) {
  terms = Terms {
    ..given,
    holders: given.holders.first_items(1),
    notes: given.notes.first_items(3),
  }

  tree = json.parse(json.encode(terms)).tree()
  found = dollars_in(tree, Place {})
  expect found.size >= 2 + terms.notes.size + terms.notes.count(note => note.cap is not none)

  for (place, number) in found {
    too_long = number + "0".repeat(Int(extra_zeros) % 8 + 1)
    for spelling in bare_and_quoted(too_long) {
      expect parse(respelled(tree, place, spelling)) fails json.Error { path, reason, .. }
        and path == place.path
        and "{reason}" == "must have at most 2 digits after the point"
    }

    fewer_places = [number.trim_suffix("0"), number.trim_suffix(".00")]
    for spelling in bare_and_quoted(number) + ["{too_long}e0", "{too_long}E+0"] {
      expect parse(respelled(tree, place, spelling)) == terms
    }

    for spelling in fewer_places { expect parse(respelled(tree, place, spelling)) == terms }
  }
}
