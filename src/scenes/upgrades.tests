// Data that earlier builds left still opens.
import server/scenarios { kill, start }
import ../main {
  acme_alone, days, february, no_statement, peer_columns, restart_at, restart_with_limit, send,
  standing, statement, the_rename, totals, with_server,
}
import ../routers { sample }

with scenarios

// What a build that saved no ratios left in its data folder, in the hour when a scene begins. acme
// has a limit of 2 and a count of 800.
const snapshot_without_ratios = """
  0a0a0a0a0a0a0a0a0a0a0a0a0a0a0a0a0a0a0a0a0a0a0a0a0a0a0a0a0a0a0a0a0a0a0a0a0a0a0a0a0a0a0a0a0a0a3334
  3335393831383630202332203333360a0a343439363637323034203020538624730c9a189d26a51df168fbbb64821f1b
  a1a0010183a09f5cb783da1e0004083ea168064461636d6582dc1ea23684bf16b2762bd3bdf419b80b19282303010082
  1f1ba1a0010283a09f5cb783dae044626f6c7482dc1ea236e0011a59a507825fe9abed00608168fbbba203df30a493ee
  eb4461636d65a1021f1ba1a0010118c844626f6c74a1021f1ba1a00102189660644461636d6582af169c3a81c502a202
  44330c9a83bf16b2769aaf620019e803620019b80b011ac9a30783bf16b2769aaf620019e803620019b80b011a59a507
  82c5b5eeeb19200318c844626f6c7482af169c3a81c5026082c5b5eeeb0018960a0a323138343231333439362031200a
  """

test "data that was saved without ratios keeps its count, for the saved limit and any lower one" {
  with_server(snapshot: snapshot_without_ratios, () => {
    expect standing() == (800, true) and totals("acme") == "6000/2000"
    restart_with_limit(2.01)
    expect standing() == (0, false)
    restart_with_limit(each(2, 1.5))
    expect standing() == (721, true)
  })
}

// What a build without statements left in its data folder, after it had counted 3000/1000 on A at
// 09:00 on 10 January.
const snapshot_without_statements = """
  0a0a0a0a0a0a0a0a0a0a0a0a0a0a0a0a0a0a0a0a0a0a0a0a0a0a0a0a0a0a0a0a0a0a0a0a0a0a0a0a0a0a0a0a0a0a0a37
  3532393531333832202332203330310a0a32333638313632303531203020538624730c9a189d26a51df168fbbb64821f
  1ba1a0010783a09f5cb783da1e023bfbbb69b364064461636d6582dc1ea23684bf16b2762bd3bdf419e80319b80b0101
  00821f1ba1a0020383a09f5cb783da1e8ca8f969b364064461636d6582dc1ea23684bf16b2762bd3bdf400000001001a
  a9a007825fe9abed02608168fbbba103df30a493eeeb4461636d65a2021f1ba1a00107020318c860624461636d6582af
  169c3a81c502a10244330c9a83bf16b2769aaf620019e803620019b80b011aa9a00783a147c5b5eeeb400018c80a0a32
  3138343231333439362031200a
  """

test "statements begin with the first sample that's counted after an upgrade" {
  today = each("2027-01-10", "2027-01-11")
  with_server(acme_alone, "{today} 09:30", snapshot: snapshot_without_statements, () => {
    expect totals("acme") == "3000/1000" and statement("2027-01 acme") == no_statement
    send(sample(7, 1, 2, 3_030, 1_010))
    shown = statement("2027-01 acme")
    expect days("2027-01 acme") == ["{today} 30 10 1"] and totals("acme") == "3030/1010"
    expect peer_columns("2027-01", "in_bytes out_bytes") == ["30 10"]

    kill()
    start([])
    expect statement("2027-01 acme") == shown and totals("acme") == "3030/1010"
  })
}

// What a build without renames left in its data folder, after it had counted 3000/1000 on A in the
// last hour of February, and 30/10 in the first of March.
const snapshot_without_renames = """
  0a0a0a0a0a0a0a0a0a0a0a0a0a0a0a0a0a0a0a0a0a0a0a0a0a0a0a0a0a0a0a0a0a0a0a0a0a0a0a0a0a0a0a0a0a0a0a0a
  3430373239333731202332203439360a0a33383433383739303634203020538724730c9a189d26a51df1f0f268fbbb64
  821f1ba1a0010783a09f5cb783da1e9eb3f9b29968064461636d6582dc1ea23684bf16b2762bd3bdf419f20319d60b02
  0100821f1ba1a0020383a09f5cb783dae04461636d6582dc1ea236e0011a50a507825fe9abed01608168fbbba103df30
  a493eeeb4461636d65a2021f1ba1a00107020318c86081da336447323032372d3032624461636d65831b244f35a493a1
  034433263e5be583bf16b2769aaf620019e803620019b80b011a4fa50701823ec9eeeb0018c862821f1ba1a001078344
  33a07101a483bf16b2769aaf620019e803620019b80b01000047323032372d3033624461636d65831b244f35a493a103
  4433263e5be583bf16b2769aaf6200fb4a6200181e011a50a50701823ec9eeeb0018c862821f1ba1a00107834433a071
  01a483bf16b2769aaf6200fb4a6200181e010000624461636d6582af169c3a81c502a20244330c9a83bf16b2769aaf62
  0019e803620019b80b011a4fa50783bf16b2769aaf6200fb4a6200181e011a50a50783a147c5b5eeebe9012b010118c8
  0a0a323138343231333439362031200a
  """

test "data that was saved before there were renames opens, and its peer can be renamed" {
  with_server(acme_alone, "2027-03-01 00:30", snapshot: snapshot_without_renames, () => {
    expect totals("acme") == "3030/1010" and standing() == (1, false)
    expect days("2027-02 acme") == ["2027-02-28 3000 1000 1"]
    final = february()

    restart_at("2027-03-01 00:40", the_rename)
    send(sample(7, 1, 3, 3_031, 1_011))
    expect totals("zenith") == "3031/1011" and standing("zenith") == (1, false)
    expect february() == final and statement("2027-02 zenith") == final[1]
    expect peer_columns("2027-03", "name in_bytes out_bytes") == ["zenith 31 11"]
  })
}
