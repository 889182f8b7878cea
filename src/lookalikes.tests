import keys
import server/scenarios
import ./scene { add_person, enter_sense, migraine_sheet, sheet_of, upload, with_server }

with scenarios
with Keys, keys.KeyChecks = scene.fake_keys()

test "a sense that's only spelled like a stored one is added, until its id is filled in" {
  with_server(() => {
    ann = add_person("ann", "contributor")
    _ = upload(ann, migraine_sheet())
    row = "fr,migraine,Céphalée pulsatile,clinical,equal,en,Migraine,A recurring headache,clinical"
    tried = upload(ann, sheet_of([row]), is_dry_run: true)
    expect tried.int_at("senses_added") == 2
    expect tried.json_at("lookalikes")
      == "[\{\"row\":2,\"side\":\"to\",\"senses\":[{ann.get("/senses/2").body}],\"rows\":[]}]"

    [with_migraine, with_another] = [2, 1].map(id => {
      upload(ann, "to_id,{sheet_of(["{id},{row}"])}", is_dry_run: true)
    }) else panic("there are two ids")

    expect with_migraine.int_at("senses_added") == 1 and with_migraine.json_at("lookalikes") == "[]"
    expect with_another.status() == 422 and with_another.int_at("errors.0.row") == 2
    expect upload(ann, sheet_of([row])).json_at("lookalikes") == tried.json_at("lookalikes")
  })
}

test "lookalikes are the oldest five that a lookup finds, once for each added sense" {
  with_server(() => {
    ann = add_person("ann", "contributor")
    _ = enter_sense(ann, "fr", "Crohn's")
    for _ in 0..7 { _ = enter_sense(ann, "en", "Crohn's") }
    _ = ann.post("/senses/3/retire", "")
    (first, second) = ("en,CROHN’S,One,clinical", "en,crohn's,Two,clinical")
    reply = upload(ann, sheet_of([
      "{first},equal,{second}",
      "{second},equal,de,Crohn's,Drei,clinical",
      "de,Crohn's,Vier,clinical,equal,fr,crohn's,Cinq,clinical",
    ]))

    shown = json.decode<List<Lookalike>>(reply.json_at("lookalikes"))
    expect shown.map(one => (one.row, one.side)) == [(2, :from), (2, :to), (4, :from), (4, :to)]
    expect shown.map(one => one.senses.map(sense => sense.id.value))
      == [[2, 4, 5, 6, 7], [2, 4, 5, 6, 7], [], [1]]
    expect shown.map(one => copy one.rows) == [[], [], [3], []]
  })
}

test "a sheet that spells one sense in two ways is warned" {
  with_server(() => {
    ann = add_person("ann", "contributor")
    sheet = sheet_of([
      "uk,біль,Страждання,clinical,equal,en,pain,Hurt,clinical",
      "en,Pain,Hurt,clinical,equal,so,xanuun,Dhib,clinical",
      "en,pain,Hurt,clinical,equal,fr,douleur,Mal,clinical",
    ])

    for is_dry_run in [true, false] {
      reply = upload(ann, sheet, is_dry_run)
      expect reply.int_at("senses_added") == 5 and reply.int_at("links_added") == 3
      expect reply.json_at("lookalikes") == `[{"row":3,"side":"from","senses":[],"rows":[2]}]`
    }

    later = upload(ann, sheet_of(["en,PAIN,Hurt,clinical,equal,de,Schmerz,Weh,clinical"]))
    both = "{ann.get("/senses/2").body},{ann.get("/senses/3").body}"
    expect later.json_at("lookalikes")
      == "[\{\"row\":2,\"side\":\"from\",\"senses\":[{both}],\"rows\":[]}]"
  })
}

// This is how an older version kept it.
expect json.decode<Found>(`{"row":2,"side":"to","ids":[1]}`).places()
  == [Origin { row: 2, side: :to }]
