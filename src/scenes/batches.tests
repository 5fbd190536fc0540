// A running batch: its order, cancels, races and breakdowns.
import sim
import tasks
import server/scenarios { checkpoint }
import ../main { with_slow_server }
import ./broker {
  batch_of, cancel_batch, cancel_ship, closed_with_winner, expect_accounted_for, gist, heard_after,
  no_batch, send, send_and_close,
}

test "estimates arrive as they finish, and another batch can follow" with scenarios {
  with_slow_server(() => {
    expect gist(send("ann", batch_of(["A30", "B10", "C20"]))) == ["started 3"]
    expect heard_after("ann", 12s) == ["estimated B10"]
    expect heard_after("ann", 10s) == ["estimated C20"]
    expect heard_after("ann", 10s) == ["estimated A30", "closed A30,B10,C20//"]
    expect gist(send("ann", batch_of(["A0"]))) == ["started 1", "estimated A0", "closed A0//"]
  })
}

test "a batch works on eight ships at a time" with scenarios {
  with_slow_server(() => {
    _ = send("ann", batch_of(["A99", "B99", "C99", "D99", "E99", "F99", "G99", "H10", "I5"]))
    expect heard_after("ann", 12s) == ["estimated H10"]
    expect heard_after("ann", 5s) == ["estimated I5"]
  })
}

test "canceling one ship leaves the others running" with scenarios {
  with_slow_server(() => {
    _ = send("ann", batch_of(["A10", "B20", "C30"]))
    expect gist(send("ann", cancel_ship("B20"))) == ["canceled B20"]
    expect heard_after("ann", 40s) == ["estimated A10", "estimated C30", "closed A10,C30//B20"]
  })
}

test "canceling the batch keeps what has finished, and closes it at once" with scenarios {
  with_slow_server(() => {
    _ = send("ann", batch_of(["A10", "B20", "C30"]))
    expect heard_after("ann", 12s) == ["estimated A10"]
    expect gist(send("ann", "{cancel_batch}\n{batch_of(["B0"])}")) == [
      "canceled B20",
      "canceled C30",
      "closed A10//B20,C30",
      "started 1",
      "estimated B0",
      "closed B0//",
    ]
    expect heard_after("ann", 60s) == []
  })
}

test "a canceled ship makes way for one that's queued, and a queued one can be canceled"
    with scenarios {
  with_slow_server(() => {
    _ = send("ann", batch_of(["A99", "B99", "C99", "D99", "E99", "F99", "G99", "H99", "I99", "J5"]))
    expect heard_after("ann", 10s) == []
    expect gist(send("ann", "{cancel_ship("I99")}\n{cancel_ship("A99")}"))
      == ["canceled I99", "canceled A99"]
    expect heard_after("ann", 10s) == ["estimated J5"]
  })
}

test "a command that can't be obeyed is refused, and the batch goes on" with scenarios {
  with_slow_server(() => {
    expect gist(send("ann", batch_of(["A0", "B20"]))) == ["started 2", "estimated A0"]
    expect gist(send("ann", cancel_ship("A0"))) == ["refused: A0 is already accounted for"]
    expect gist(send("ann", cancel_ship("Z"))) == ["refused: Z isn't in the batch"]
    expect gist(send("ann", batch_of(["C0"]))) == ["refused: a batch is already running"]
    expect gist(send("ann", `{"type":"cancel_ship"}`)) == [`refused: "ship": is needed`]
    expect heard_after("ann", 20s) == ["estimated B20", "closed A0,B20//"]
  })
}

test "a broker can't cancel another's ships" with scenarios {
  with_slow_server(() => {
    _ = send("ann", batch_of(["A10"]))
    expect send("bo", cancel_ship("A10")) == [no_batch]
    _ = send("bo", batch_of(["A10"]))
    expect gist(send("bo", cancel_batch)) == ["canceled A10", "closed //A10"]
    expect heard_after("ann", 10s) == ["estimated A10", "closed A10//"]
  })
}

test "cancels race with estimates, for several brokers at once" with scenarios {
  with_slow_server(() => {
    names = ["A0", "B0", "C0", "D1"]
    cancels = [
      "{cancel_ship("B0")}\n{cancel_ship("D1")}",
      cancel_batch,
      "{cancel_ship("A0")}\n{cancel_ship("A0")}",
    ]
    heard = simulate(only: [], () => tasks.map_index(3, i => {
      gist(send("broker-{i}", "{batch_of(names)}\n{cancels[i]}")) + heard_after("broker-{i}", 5s)
    }))

    for lines in heard { expect_accounted_for(names, lines) }
    expect heard[0].has("canceled D1") and heard[0].has("estimated A0")
    expect heard[1].has("canceled D1")
    expect heard[2].has("estimated D1") and heard[2].has("refused: A0 is already accounted for")
  })
}

test "a ship whose estimate panics is canceled, and the batch goes on" with scenarios {
  sim.allow_panics(1)
  with_slow_server(() => {
    since = checkpoint()
    _ = send("ann", batch_of(["!5", "A10"]))
    expect heard_after("ann", 12s)
      == ["canceled !5: estimate_failed", "estimated A10", "closed A10//!5"]
    expect since.was_logged("an estimate was stopped")
    expect gist(send("ann", batch_of(["A0"]))) == ["started 1", "estimated A0", "closed A0//"]
  })
}

test "a ship whose estimate gives up is canceled, and the batch goes on" with scenarios {
  with_slow_server(() => {
    _ = send("ann", batch_of(["?5", "A10"]))
    expect heard_after("ann", 12s)
      == ["canceled ?5: estimate_failed", "estimated A10", "closed A10//?5"]
  })
}

test "a breakdown can be told from the broker's own cancel" with scenarios {
  sim.allow_panics(1)
  with_slow_server(() => {
    expect send_and_close("{batch_of(["!5", "A20", "B10"])}\n{cancel_ship("A20")}\n")
        .map(line => line.trim_start())
        .filter(line => not line.starts_with(`{"type":"estimated","ship":"B10"`))
      == [
        `{"type":"started","ships":3}`,
        `{"type":"canceled","ship":"A20"}`,
        `{"type":"canceled","ship":"!5","reason":"estimate_failed"}`,
        closed_with_winner("B10", `"unsuitable":[],"canceled":["!5","A20"]`),
      ]
  })
}
