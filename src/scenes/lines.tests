// Lines that are blank, mistyped, too long or without their newline.
import server/scenarios { close, send_sigterm, write_bytes }
import ../main { with_server, with_slow_server }
import ./broker {
  batch_of, cancel_batch, cancel_ship, example_line, expect_example_batch, gist, heard_after,
  lines_in, no_batch, not_json, send, send_and_close,
}

test "only spaces, tabs and carriage returns make a line blank" with scenarios {
  with_server(() => {
    for byte in 0..256 {
      // It's sent twice, since a digit by itself is JSON.
      reply = write_bytes("ann", concat([" ", [u8(byte), '\t', u8(byte)], "\n"]), 1s)
      is_blank = " \t\r\n".bytes.has(u8(byte))
      expect lines_in(reply.bytes()) == if is_blank { [] } else { [not_json] }
      expect reply.is_closed() == not is_blank
      close("ann")
    }
  })
}

test "blank lines around a request get no reply" with scenarios {
  with_server(() => {
    request = example_line()
    lines = send("ann", "\n \t\r\n{request}\n")
    expect_example_batch(lines)
    expect_example_batch(send("ann", request))
  })
}

test "a stray Enter leaves the batch running" with scenarios {
  with_slow_server(() => {
    _ = send("ann", batch_of(["A10", "B20"]))
    expect send("ann", "") == []
    expect heard_after("ann", 20s) == ["estimated A10", "estimated B20", "closed A10,B20//"]
  })
}

test "a mistaken command is refused, and the connection stays open" with scenarios {
  with_server(() => {
    expect send("ann", `{"type":"cancel"}`)
      == [`{"type":"refused","reason":"\"type\": must be estimate, cancel_ship or cancel_batch"}`]
    expect send("ann", cancel_batch) == [no_batch]
  })
}

test "JSON that can't be read as a command is refused, and the batch goes on" with scenarios {
  (line, reason) = each(
    (Text(`{"type":"cancel_ship","ship":"A20","ship":"A20"}`), `"ship": appears twice`),
    (Text(`{"type":"cancel_ship","type":"cancel_batch"}`), `"type": appears twice`),
    (
      batch_of(["B0"]).replace(`"stores":`, `"stores":1,"stores":`),
      `"ships[0].stores": appears twice`,
    ),
    (Text(`{"type":"cancel_ship","ship":"\ud800"}`), `"ship": has half of a surrogate pair`),
    ("[".repeat(20_000) + "]".repeat(20_000), "must be an object"),
  )
  with_slow_server(() => {
    _ = send("ann", batch_of(["A20"]))
    expect gist(send("ann", line)) == ["refused: {reason}"]
    expect heard_after("ann", 20s) == ["estimated A20", "closed A20//"]
  })
}

test "before her first batch, a line that isn't JSON closes the connection" with scenarios {
  with_server(() => {
    // A request that's refused starts no batch.
    if each(false, true) {
      expect gist(send("ann", batch_of(["A", "A"]))) == ["refused: two ships are named A"]
    }

    reply = write_bytes("ann", "hello\n{cancel_batch}\n", 1s)
    expect lines_in(reply.bytes()) == [not_json]
    expect reply.is_closed()
  })
}

test "a cancel without its last brace is refused, and can be sent again" with scenarios {
  names = List.filled_by(40, i => "Ship {i + 1}")
  with_slow_server(() => {
    expect gist(send("ann", batch_of(names.map(name => name[..])))) == ["started 40"]
    expect send("ann", `{"type":"cancel_ship","ship":"Ship 3"`) == [not_json]
    expect gist(send("ann", `{"type":"cancel_ship","ship":"Ship 3"}`)) == ["canceled Ship 3"]

    var heard = List<Text>()
    for _ in 0..8 { heard += heard_after("ann", 20s) }
    expect heard.size == 40 and heard.count(line => line.starts_with("estimated")) == 39
    expect heard[39].ends_with("//Ship 3")
    expect send("ann", "hello") == [not_json]
    expect gist(send("ann", batch_of(["A0"]))) == ["started 1", "estimated A0", "closed A0//"]
  })
}

test "a last line that isn't JSON is refused once, and the whole batch comes back" with scenarios {
  with_slow_server(() => {
    expect gist(send_and_close(batch_of(["A10", "B20"]) + "\n" + `{"type":`)) == [
      "started 2",
      "refused: that line isn't JSON",
      "estimated A10",
      "estimated B20",
      "closed A10,B20//",
    ]
  })
}

test "the longest line is read" with scenarios {
  with_server(() => {
    expect send("ann", cancel_batch.pad_start(1 << 20)) == [no_batch]
  })
}

test "a line that's too long closes the connection" with scenarios {
  with_server(() => {
    if each(false, true) { expect_example_batch(send("ann", example_line())) }
    reply = write_bytes("ann", "{" ".repeat(1 << 20)}{cancel_batch}\n", 1s)
    expect reply.bytes().contains("a line can't be over 1048576 bytes")
    expect reply.is_closed()
  })
}

test "a line that ends the connection closes the batch first" with scenarios {
  line = each(" ".repeat(1 << 20) + cancel_batch, " ".repeat((1 << 20) + 1))
  with_slow_server(() => {
    _ = send("ann", batch_of(["A0", "B60"]))
    expect gist(send("ann", line))
      == ["canceled B60", "closed A0//B60", "refused: a line can't be over 1048576 bytes"]
  })
}

test "a last line needs no newline" with scenarios {
  with_server(() => {
    request = example_line()
    expect_example_batch(send_and_close(request + "\n"))
    expect_example_batch(send_and_close(request))
    expect send_and_close(request[..50]) == [not_json]
    expect send_and_close("  ") == []
  })
}

test "a broker hears the same whether or not her last line has its newline" with scenarios {
  before = each(Text(""), "{cancel_batch}\n", "{batch_of(["A10", "B20"])}\n")
  last = each(
    batch_of(["C5"]),
    cancel_ship("B20"),
    cancel_batch,
    "{cancel_batch}\r",
    `{"type":"cancel"}`,
    `{"type":`,
    " \t\r",
    cancel_batch.pad_start(1 << 20),
    cancel_batch.pad_start(1 << 20) + "\r",
    cancel_batch.pad_start(1 << 20) + "\r\r",
    cancel_batch.pad_start((1 << 20) + 1),
  )
  with_slow_server(() => {
    expect gist(send_and_close(before + last)) == gist(send_and_close("{before}{last}\n"))
  })
}

// The listener reports these as closed, with their bytes still unread.
test "what a browser sends isn't taken for a last line" with scenarios {
  opening = each(
    concat(["POST / HTTP/1.1\r\nHost: a\r\n\r\n", cancel_batch]),
    concat([[0x16, 3, 1, 0, 200, 1, 0, 0, 196, 3, 3], List.filled(194, u8(7))]),
    concat([[0, 1, 0, 0, 0x21, 0x12, 0xa4, 0x42], List.filled(12, u8(7))]),
  )
  with_server(() => {
    reply = write_bytes("ann", opening, 1s)
    expect reply.bytes().is_empty() and reply.is_closed()
  })
}

test "a line that's cut off by a timeout or a shutdown isn't obeyed" with scenarios {
  with_slow_server(() => {
    _ = write_bytes("ann", batch_of(["A0"]), 1s)
    if each(true, false) { send_sigterm() }
    expect heard_after("ann", 70s) == []
  })
}
