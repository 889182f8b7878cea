import keys
import tasks
import server/scenarios
import ./scene { add_person, enter_sense, propose, with_server }

with scenarios
with Keys, keys.KeyChecks = scene.fake_keys()

test "a new link waits for review, even if a reviewer entered it" {
  with_server(() => {
    (rex, ida) = (add_person("rex", "reviewer"), add_person("ida", "reader"))
    (migraine, headache) = (enter_sense(rex, "en", "migraine"), enter_sense(rex, "de", "Kopfweh"))
    expect propose(ida, migraine, "broader", headache).status() == 403
    approved = `{"from_id":1,"to_id":2,"relation":"broader","status":"approved"}`
    expect rex.post("/links", approved).status() == 400

    expect propose(rex, migraine, "broader", headache).status() == 201
    expect ida.get("/links/1").body
      == `{"id":1,"from_id":1,"to_id":2,"relation":"broader","status":"pending","author_id":2,"corrections":0}`
    expect ida.get("/links/2").status() == 404
  })
}

test "a link needs two different senses that exist" {
  with_server(() => {
    ann = add_person("ann", "contributor")
    (fever, fieber) = (enter_sense(ann, "en", "fever"), enter_sense(ann, "de", "Fieber"))
    expect propose(ann, fever, "equal", fever).text_at("code") == "same_sense"
    expect propose(ann, fever, "equal", 99).status() == 404
    expect propose(ann, 99, "equal", fever).status() == 404
    expect propose(ann, fever, "similar", fieber).status() == 400
  })
}

test "links are listed by status, and by either end" {
  with_server(() => {
    ann = add_person("ann", "contributor")
    ids = ["en", "de", "fr"].map(language => enter_sense(ann, language, "x"))
    _ = (propose(ann, ids[0], "equal", ids[1]), propose(ann, ids[1], "equal", ids[2]))
    expect ann.get("/links?status=pending").int_at("items.size") == 2
    expect ann.get("/links?status=approved&sense_id={ids[1]}").int_at("items.size") == 0
    expect ids.map(id => ann.get("/links?sense_id={id}").int_at("items.size")) == [1, 2, 1]
  })
}

test "when two people link a pair at once, from opposite ends, only one link is made" {
  with_server(() => {
    people = [add_person("ann", "contributor"), add_person("bo", "contributor")]
    ends = [enter_sense(people[0], "en", "fever"), enter_sense(people[0], "de", "Fieber")]
    statuses = tasks.map_index(2, i => propose(people[i], ends[i], "broader", ends[1 - i]).status())
    expect statuses.sorted() == [201, 409]
  })
}
