import json
import server/scenarios { Reply, anonymous, as_user, kill, start }
import ./helpers { is_refused, sign_up, sign_in, with_server }

with scenarios

test "a resident's languages survive a crash" {
  with_server(() => {
    _ = sign_up("ann", [:cy, :en])
    kill()
    start([])
    expect sign_in("ann").get("/me").body == `{"name":"ann","reads":["cy","en"]}`
  })
}

test "nobody joins without stating Welsh, English or both" {
  with_server(() => {
    for reads in ["", `,"reads":[]`, `,"reads":["fr"]`, `,"reads":["cy","cy"]`, `,"reads":"cy"`] {
      body = `{"name":"ann","password":"ann password"` + reads + "}"
      expect anonymous().post("/join", body).status() == 400
    }
  })
}

fn join_as(name: Str) -> Reply {
  form = json.object().put("name", name).put("password", "a long password").put("reads", ["cy"])
  anonymous().post("/join", form.finish())
}

test "nobody joins under a Latin name with a Greek or Cyrillic letter in it" {
  with_server(() => {
    for name in ["c\u{43e}uncil", "\u{3bf}wen"] {
      expect is_refused(join_as(name), 400, "bad_name")
    }

    for name in ["Llŷr ap Gwyn", "O’Neill", "Олена", "Οδυσσέας", "counci1"] {
      expect join_as(name).status() == 201
    }
  })
}

// Which of these a character is was looked up by hand.
table Kind   | characters: Str {
  latin      | "aZŵßɑẞª\u{ff43}\u{212a}"
  greek      | "\u{3bf}\u{391}\u{3ad}\u{1f00}\u{2126}"
  cyrillic   | "\u{43e}\u{410}\u{456}\u{501}\u{a647}"
  other      | "1’-李א\u{301}"
  not_letter | "\u{2160}\u{3f6}\u{482}"  // signs that belong to those three scripts
}

type Spelling = List<(Kind, u8)> where it.size <= 6

fn check_name(number: Int, spelling: [(Kind, u8)]) {
  var name = "{number}-"
  for (kind, which) in spelling {
    characters = kind.characters.char_list()
    name.push_char(characters[Int(which) % characters.size])
  }

  kinds = spelling.map(it => it.0)
  if kinds.has(:latin) and (kinds.has(:greek) or kinds.has(:cyrillic)) {
    expect is_refused(join_as(name), 400, "bad_name")
  } else {
    expect join_as(name).status() == 201
  }
}

test "a name is refused just if it has a Latin letter, and a Greek or Cyrillic one" (
  spelling: Spelling,
) {
  with_server(() => check_name(0, spelling))
}

test "that holds of each character beside each kind" {
  with_server(() => {
    var pairs = List<List<(Kind, u8)>>()
    for kind in Kind.all {
      for which in 0..kind.characters.char_count() {
        for beside in Kind.all { pairs.push([(kind, u8(which)), (beside, 0)]) }
      }
    }

    for number, pair in pairs { check_name(number, pair) }
  })
}

test "a name is taken whatever its case or Unicode form, but not without its accent" {
  with_server(() => {
    expect join_as("Siân").status() == 201
    for name in ["Council", "SIÂN", "Sia\u{302}n"] {
      expect is_refused(join_as(name), 409, "taken")
    }

    expect join_as("Sian").status() == 201
  })
}

test "an idempotency key doesn't cover joining, logging in or logging out" {
  with_server(() => {
    guest = anonymous().with_header("idempotency-key", "k")
    form = `{"name":"ann","password":"ann password","reads":["cy"]}`
    expect guest.post("/join", form).status() == 201
    expect is_refused(guest.post("/join", form), 409, "taken")

    login = `{"name":"ann","password":"ann password"}`
    (first, second) = (guest.post("/login", login), guest.post("/login", login))
    expect first.text_at("token") != second.text_at("token")

    leaving = as_user("ann").with_login(first)
    for status in [204, 401] {
      expect leaving.with_header("idempotency-key", "k").post("/logout", "").status() == status
    }

    expect leaving.get("/me").status() == 401
    expect as_user("ann").with_login(second).get("/me").status() == 200
  })
}
