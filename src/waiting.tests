import server/scenarios { day, move_clock }
import ./helpers {
  appoint_translator, correct_post, hearing_status, move_to_age, open_post, put_translation,
  sign_up, sign_up_author, state_languages, with_server, write_post,
}

with scenarios

test "a post is heard while it has 20 readers, however old it is" {
  with_server(() => {
    sian = sign_up_author()
    id = write_post(sian, :en, "Good morning")
    readers = List.filled_by(20, i => sign_up("english{i}", [:en]))
    for reader in readers {
      expect hearing_status(reader, id) == "waiting"
      _ = open_post(reader, id)
    }

    expect hearing_status(sian, id) == "heard"
    move_clock(day * 7)
    expect hearing_status(sian, id) == "heard"
    state_languages(readers[0], [:cy])
    expect hearing_status(sian, id) == "lapsed"
  })
}

test "a post lapses after seven days, though it has been corrected and translated since" {
  with_server(() => {
    (sian, tom) = (sign_up_author(), appoint_translator("tom"))
    id = write_post(sian, :en, "Bore da")
    move_clock(day * 6)
    expect correct_post(tom, id, :cy).status() == 204
    expect put_translation(tom, id, :en, "Good morning").status() == 204

    move_to_age(sian, id, 604_799)
    expect hearing_status(sian, id) == "waiting"
    move_to_age(sian, id, 604_800)
    expect hearing_status(sian, id) == "lapsed"
  })
}
