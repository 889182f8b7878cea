import keys
import server/scenarios
import ./scene { add_person, admin, migraine_sheet, sheet_of, upload, with_server }

with scenarios
with Keys, keys.KeyChecks = scene.fake_keys()

test "imports are listed oldest first, with the number of links that are still pending" {
  with_server(() => {
    (ann, ida) = (add_person("ann", "contributor"), add_person("ida", "reader"))
    _ = upload(ann, migraine_sheet(), is_dry_run: true)
    expect ida.get("/imports").json_at("items") == "[]"

    _ = (upload(ann, migraine_sheet()), upload(admin(), migraine_sheet()))
    expect scene.propose(ann, 1, "broader", 3).status() == 201
    expect ida.get("/imports").json_at("items")
      == `[{"id":1,"author_id":2,"pending":2,"corrections":0},{"id":2,"author_id":1,"pending":0,"corrections":0}]`

    _ = admin().post("/links/1/approve", "")
    first = ida.get("/imports?limit=1")
    expect first.json_at("items") == `[{"id":1,"author_id":2,"pending":1,"corrections":0}]`
    expect ida.get("/imports?after={first.text_at("next")}").int_at("items.0.id") == 2
  })
}

test "an import's links are listed in row order, with their senses in full" {
  with_server(() => {
    (ann, ida) = (add_person("ann", "contributor"), add_person("ida", "reader"))
    _ = (
      upload(ann, migraine_sheet()),
      upload(ann, "from_id,relation,to_id\n2,equal,1\n\n1,broader,3"),
    )
    listed = ida.get("/imports/1/links")
    expect listed.int_at("items.size") == 2 and listed.int_at("items.0.row") == 2
    (migraine, headache) = (ida.get("/senses/2"), ida.get("/senses/3"))
    expect listed.json_at("items.1")
      == `{"id":2,"from_id":2,"to_id":3,"relation":"broader","status":"pending","author_id":2,"corrections":0,"row":3,"from":`
        + "{migraine.body},\"to\":{headache.body}}"
    expect listed.text_at("items.1.from.definition") == "Throbbing, one-sided headache"
    expect listed.text_at("items.1.to.term") == "madax xanuun"

    next = ida.get("/imports/1/links?limit=1").text_at("next")
    expect ida.get("/imports/1/links?after={next}").int_at("items.0.row") == 3
    expect ida.get("/imports/2/links").int_at("items.size") == 1
    expect ida.get("/imports/2/links").int_at("items.0.row") == 4

    _ = admin().post("/links/1/reject", "")
    for (status, row) in [("rejected", 2), ("pending", 3)] {
      only = ida.get("/imports/1/links?status={status}")
      expect only.int_at("items.size") == 1 and only.int_at("items.0.row") == row
    }

    expect ida.get("/imports/3/links").status() == 404
  })
}
