// Data that earlier builds left still opens.
import server/scenarios { kill, start }
import ../main {
  acme_alone, days, february, interface_a, listing, no_statement, peer_columns, renamed_line,
  restart_at, restart_with_limit, send, standing, statement, the_rename, totals, whole_log,
  with_server,
}
import ../roster { Interface }
import ../routers { sample }

with scenarios

// What a build that saved no ratios left in its data folder, in the hour when a scene begins. acme
// has a limit of 2 and a count of 800.
const snapshot_without_ratios = """
  0a0a0a0a0a0a0a0a0a0a0a0a0a0a0a0a0a0a0a0a0a0a0a0a0a0a0a0a0a0a0a0a0a0a0a0a0a0a0a0a0a0a0a0a0a0a3334
  3335393831383630202332203333360a0a343439363637323034203020538624730c9a189d26a51df168fbbb64821f1b
  a1a0010183a09f5cb783da1e0004083ea168064461636d6582dc1ea23684bf16b2762bd3bdf419b80b19282303010082
  1f1ba1a0010283a09f5cb783dae044626f6c7482dc1ea236e0011a59a507825fe9abed00608168fbbba203df30a493ee
  eb4461636d65a1021f1ba1a0010118c844626f6c74a1021f1ba1a00102189660644461636d6582af169c3a81c502a202
  44330c9a83bf16b2769aaf620019e803620019b80b011ac9a30783bf16b2769aaf620019e803620019b80b011a59a507
  82c5b5eeeb19200318c844626f6c7482af169c3a81c5026082c5b5eeeb0018960a0a323138343231333439362031200a
  """

test "data that was saved without ratios keeps its count, for the saved limit and any lower one" {
  with_server(snapshot: snapshot_without_ratios, () => {
    expect standing() == (800, true) and totals("acme") == "6000/2000"
    restart_with_limit(2.01)
    expect standing() == (0, false)
    restart_with_limit(each(2, 1.5))
    expect standing() == (721, true)
  })
}

// What a build without statements left in its data folder, after it had counted 3000/1000 on A at
// 09:00 on 10 January.
const snapshot_without_statements = """
  0a0a0a0a0a0a0a0a0a0a0a0a0a0a0a0a0a0a0a0a0a0a0a0a0a0a0a0a0a0a0a0a0a0a0a0a0a0a0a0a0a0a0a0a0a0a0a37
  3532393531333832202332203330310a0a32333638313632303531203020538624730c9a189d26a51df168fbbb64821f
  1ba1a0010783a09f5cb783da1e023bfbbb69b364064461636d6582dc1ea23684bf16b2762bd3bdf419e80319b80b0101
  00821f1ba1a0020383a09f5cb783da1e8ca8f969b364064461636d6582dc1ea23684bf16b2762bd3bdf400000001001a
  a9a007825fe9abed02608168fbbba103df30a493eeeb4461636d65a2021f1ba1a00107020318c860624461636d6582af
  169c3a81c502a10244330c9a83bf16b2769aaf620019e803620019b80b011aa9a00783a147c5b5eeeb400018c80a0a32
  3138343231333439362031200a
  """

test "statements begin with the first sample that's counted after an upgrade" {
  today = each("2027-01-10", "2027-01-11")
  with_server(acme_alone, "{today} 09:30", snapshot: snapshot_without_statements, () => {
    expect totals("acme") == "3000/1000" and statement("2027-01 acme") == no_statement
    send(sample(7, 1, 2, 3_030, 1_010))
    shown = statement("2027-01 acme")
    expect days("2027-01 acme") == ["{today} 30 10 1"] and totals("acme") == "3030/1010"
    expect peer_columns("2027-01", "in_bytes out_bytes") == ["30 10"]

    kill()
    start([])
    expect statement("2027-01 acme") == shown and totals("acme") == "3030/1010"
  })
}

// What a build without renames left in its data folder, after it had counted 3000/1000 on A in the
// last hour of February, and 30/10 in the first of March.
const snapshot_without_renames = """
  0a0a0a0a0a0a0a0a0a0a0a0a0a0a0a0a0a0a0a0a0a0a0a0a0a0a0a0a0a0a0a0a0a0a0a0a0a0a0a0a0a0a0a0a0a0a0a0a
  3430373239333731202332203439360a0a33383433383739303634203020538724730c9a189d26a51df1f0f268fbbb64
  821f1ba1a0010783a09f5cb783da1e9eb3f9b29968064461636d6582dc1ea23684bf16b2762bd3bdf419f20319d60b02
  0100821f1ba1a0020383a09f5cb783dae04461636d6582dc1ea236e0011a50a507825fe9abed01608168fbbba103df30
  a493eeeb4461636d65a2021f1ba1a00107020318c86081da336447323032372d3032624461636d65831b244f35a493a1
  034433263e5be583bf16b2769aaf620019e803620019b80b011a4fa50701823ec9eeeb0018c862821f1ba1a001078344
  33a07101a483bf16b2769aaf620019e803620019b80b01000047323032372d3033624461636d65831b244f35a493a103
  4433263e5be583bf16b2769aaf6200fb4a6200181e011a50a50701823ec9eeeb0018c862821f1ba1a00107834433a071
  01a483bf16b2769aaf6200fb4a6200181e010000624461636d6582af169c3a81c502a20244330c9a83bf16b2769aaf62
  0019e803620019b80b011a4fa50783bf16b2769aaf6200fb4a6200181e011a50a50783a147c5b5eeebe9012b010118c8
  0a0a323138343231333439362031200a
  """

test "data that was saved before there were renames opens, and its peer can be renamed" {
  with_server(acme_alone, "2027-03-01 00:30", snapshot: snapshot_without_renames, () => {
    expect totals("acme") == "3030/1010" and standing() == (1, false)
    expect days("2027-02 acme") == ["2027-02-28 3000 1000 1"]
    final = february()

    restart_at("2027-03-01 00:40", the_rename)
    send(sample(7, 1, 3, 3_031, 1_011))
    expect totals("zenith") == "3031/1011" and standing("zenith") == (1, false)
    expect february() == final and statement("2027-02 zenith") == final[1]
    expect peer_columns("2027-03", "name in_bytes out_bytes") == ["zenith 31 11"]
  })
}

// What a build left after it had counted 3000/1000 on A on 28 February at 23:00, renamed acme to
// zenith on 5 March at 10:20, and counted 30/10.
const snapshot_after_rename = """
  0a0a0a0a0a0a0a0a0a0a0a0a0a0a0a0a0a0a0a0a0a0a0a0a0a0a0a0a0a0a0a0a0a0a0a0a0a0a0a0a0a0a0a0a0a0a3338
  3037383330363536202333203533320a0a3836323534313334203020538724730c9a189d26a51df1f0f268fbbb64821f
  1ba1a0010783a09f5cb783da1e327e80d3f26806467a656e69746882dc1ea23684bf16b2762bd3bdf419f20319d60b02
  0100821f1ba1a0020383a09f5cb783dae0467a656e69746882dc1ea236e0011abaa507825fe9abed02608168fbbba104
  df30a49324dfeeeb467a656e697468a2021f1ba1a0010702034461636d6518c86082da3378526447323032372d303262
  4461636d65831b244f35a493a1034433263e5be583bf16b2769aaf620019e803620019b80b011a4fa50701823ec9eeeb
  0018c862821f1ba1a00107834433a07101a483bf16b2769aaf620019e803620019b80b01000047323032372d30336246
  7a656e697468831b244f35a493a1034433263e5be583bf16b2769aaf6200fb4a6200181e011abaa50701823ec9eeeb00
  18c862821f1ba1a00107834433a07101a483bf16b2769aaf6200fb4a6200181e010000626247323032372d3032446163
  6d65467a656e69746862467a656e69746882af169c3a81c502a20244330c9a83bf16b2769aaf620019e803620019b80b
  011a4fa50783bf16b2769aaf6200fb4a6200181e011abaa50783a147c5b5eeeb400018c80a0a32313834323133343936
  2031200a
  """

test "data that was saved after a rename opens, and the rename isn't made again" {
  with_server(the_rename, "2027-03-05 10:30", snapshot: snapshot_after_rename, () => {
    expect not whole_log().any(line => line.contains("formerly"))
    expect totals("zenith") == "3030/1010"
    for name in ["zenith", "acme"] {
      expect statement("2027-02 {name}").contains(`"final":true`)
      expect peer_columns("2027-02 {name}", "name in_bytes out_bytes") == ["acme 3000 1000"]
    }

    expect peer_columns("2027-03 zenith", "in_bytes out_bytes") == ["30 10"]
    send(sample(7, 1, 3, 3_031, 1_011))
    expect totals("zenith") == "3031/1011"
  })
}

// What a build with one kind of entry in its outbox left as March began, with none of them logged.
// It had also seen sample 5 from index 9, which wasn't listed.
const snapshot_with_unlogged_lines = """
  0a0a0a0a0a0a0a0a0a0a0a0a0a0a0a0a0a0a0a0a0a0a0a0a0a0a0a0a0a0a0a0a0a0a0a0a0a0a0a0a0a0a0a0a0a0a3231
  3235353437323634202332203636310a0a32363732303535353734203020538724730c9a189d26a51df1f0f268fbbb62
  821f1ba1a0010783a09f5cb783da1e00869ad6996806467a656e69746882dc1ea23684bf16b2762bd3bdf4fb4a181e00
  02001a50a507825fe9abed03a305c001f721766b9aaf63ec606000a2024414da4e82c579dad584bf16b2762bd3bdf400
  1f18fcffffffffffff0001821f1ba1a00107825cb74bdd4461636d65c0ba7582c579dad584bf16b2762bd3bdf419e803
  19d0070101821f1ba1a00107825cb74bdd4461636d65c3c95c82bf16b27619e80319b80b010060a102df308835446265
  7461466e6f626f6479a102df308835467a656e6974684461636d65016060606002a1024414da4e82c579dad584bf16b2
  762bd3bdf4fb4a181e0002821f1ba1a00107825cb74bdd467a656e697468c1cd5682bf16b276fb4a181e608168fbbba2
  04df30a49324dfeeeb467a656e697468a1021f1ba1a001074461636d6518c8446265746160466e6f626f647918c86282
  1f1ba1a0010982dc1ea23684bf16b2762bd3bdf419f40119f40105010082da3378526247323032372d303362467a656e
  697468831b244f35a493a1034433263e5be583bf16b2769aaf620019f203620019d60b021a50a50701823ec9eeeb0018
  c862821f1ba1a00107834433a07101a483bf16b2769aaf620019f203620019d60b0201016064467a656e69746882af16
  9c3a81c502a10244330c9a83bf16b2769aaf620019f203620019d60b021a50a50783a147c5b5eeeb400018c844626574
  6182af169c3a81c5026083a147c5b5eeeb400018c80a0a323138343231333439362031200a
  """

test "the lines that an earlier build hadn't logged are logged in order" {
  peers = [
    listing("zenith", [interface_a], formerly: "acme"),
    listing("beta", [], formerly: "nobody"),
  ]
  with_server(peers, "2027-03-01 00:30", snapshot: snapshot_with_unlogged_lines, () => {
    expect whole_log().filter(line => line.contains("peer=")) == [
      `info: first sample peer="acme" router=1 index=7 epoch=1`,
      `info: counter wrapped peer="acme" router=1 index=7 epoch=1 direction=in bytes=3000`,
      renamed_line,
      `warn: neither name is known peer="beta" formerly="nobody"`,
      `info: counters reset peer="zenith" router=1 index=7 epoch=2`,
    ]
  })
}

test "an unlisted interface that an earlier build remembered still can't be counted twice" {
  peers = [listing("beta", [Interface { router: 1, index: 9 }])]
  with_server(peers, "2027-03-01 00:30", snapshot: snapshot_with_unlogged_lines, () => {
    send(sample(9, 1, 4, 0, 0))
    send(sample(9, 1, 6, 600, 600))
    send(sample(9, 1, 7, 601, 602))
    expect totals("beta") == "1/2"
  })
}
