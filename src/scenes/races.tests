// Several people act on the same bins and disks at once.
import tasks
import /src/main
import ./crew { is_refused, with_crew }

with main

test "a disk that's scanned into two bins at once ends up in one" {
  with_crew(crew => {
    labels = ["A", "B"]
    for label in labels { _ = crew.open(label) }
    statuses = tasks.map_index(2, at => crew.scan(labels[at], "d1").status())
    expect statuses.sorted() == [200, 409]
  })
}

test "a bin that's merged twice and shredded twice at once goes one way" {
  with_crew(crew => {
    crew.fill("A", "a1")
    statuses = tasks.map_index(4, at => {
      reply = if at < 2 { crew.try_merge("A", "M{at}") } else { crew.try_shred("A", 1) }
      reply.status()
    })

    expect statuses.sorted() == [201, 409, 409, 409]
  })
}

test "a struck report is replaced once, even by two at once" {
  with_crew(crew => {
    crew.fill("A", "a1")
    crew.strike(crew.shred("A", 0))
    expect tasks.map_index(2, _ => crew.try_shred("A", 1).status()).sorted() == [201, 409]
  })
}

test "a bin that's restored twice at once is restored once" {
  with_crew(crew => {
    crew.fill("A", "a1")
    crew.strike(crew.shred("A", 0))
    expect tasks.map_index(2, _ => crew.try_restore("A").status()).sorted() == [204, 409]
  })
}

test "a bin that's restored and reported on at once ends up shredded" {
  with_crew(crew => {
    crew.fill("A", "a1")
    crew.strike(crew.shred("A", 0))
    restorer = each(0, 1)
    _ = tasks.map_index(2, at => if at == restorer {
      crew.try_restore("A")
    } else {
      crew.try_shred("A", 1)
    })

    expect crew.auditor.get("/bins/A").text_at("state") == "shredded"
    expect crew.disks("destroyed") == "A1"
  })
}

test "a number that's scanned and given to two disks at once goes to one" {
  with_crew(crew => {
    crew.fill("A", "a0 a1")
    _ = crew.open("B")
    replies = tasks.map_index(3, at => if at < 2 {
      crew.try_correct("a{at}", "x")
    } else {
      crew.scan("B", "x")
    })

    expect replies.count(reply => reply.status() == 409) == 2
    expect replies.count(reply => reply.status() is 200 | 204) == 1
  })
}

test "a correction and a report at once both take effect" {
  with_crew(crew => {
    crew.fill("A", "a1 a8")
    corrector = each(0, 1)
    _ = tasks.map_index(2, at => if at == corrector {
      crew.try_correct("a8", "a2")
    } else {
      crew.try_shred("A", 2, "a2")
    })

    expect crew.disks("destroyed") == "A1 A2"
  })
}

test "two reports at once that read each other's disks both take effect" {
  with_crew(crew => {
    crew.fill("A", "a1 a2")
    crew.fill("B", "b1 b2")
    reports = [("A", "b1"), ("B", "a1")]
    _ = tasks.map_index(2, at => crew.shred(reports[at].0, 2, reports[at].1))
    expect crew.disks("destroyed") == "A1 A2 B1 B2" and crew.missing() == 0
  })
}

test "a bin that's rescanned twice, merged and shredded at once goes one way" {
  with_crew(crew => {
    crew.fill("A", "a1")
    statuses = tasks.map_index(4, at => {
      reply = match at {
        0 => crew.try_merge("A", "M")
        1 => crew.try_shred("A", 1)
        else => crew.try_rescan("A", "R{at}", "a1")
      }

      reply.status()
    })

    expect statuses.sorted() == [201, 409, 409, 409]
  })
}

test "a disk that two rescans find at once ends up in the later one's bin" {
  with_crew(crew => {
    crew.fill("A", "a1")
    for at in 0..2 { crew.fill("B{at}", "") }
    ids = tasks.map_index(2, at => crew.rescan("B{at}", "C{at}", "a1"))
    expect crew.auditor.get("/disks/a1").json_at("bins")
      == if ids[0] < ids[1] { `["A","C0","C1"]` } else { `["A","C1","C0"]` }
    expect crew.disks("waiting") == "A1" and crew.listed("").is_empty()
  })
}

test "a disk that's read and found at once is certified just if it was read second" {
  with_crew(crew => {
    crew.fill("A", "a1")
    crew.fill("B", "")
    reader = each(0, 1)
    ids = tasks.map_index(2, at => if at == reader {
      crew.shred("B", 1, "a1")
    } else {
      crew.rescan("A", "C", "a1")
    })

    expect crew.disks(if ids[reader] > ids[1 - reader] { "destroyed" } else { "waiting" }) == "A1"
  })
}

test "a certificate is of one moment, even while its report is being replaced" {
  with_crew(crew => {
    crew.fill("A", "a1 a2")
    short = crew.shred("A", 1)
    _ = tasks.map_index(4, at => if at == 0 {
      crew.strike(short)
      _ = crew.shred("A", 2)
    } else {
      for _ in 0..6 {
        reply = crew.certificate("A")
        expect is_refused(reply, "in_doubt")
          or is_refused(reply, "not_shredded")
          or (reply.int_at("report") != short and reply.json_at("serials") == `["A1","A2"]`)
      }
    })

    expect crew.certified("A") == "A1 A2"
  })
}
