// Grouping claims, and incidents that have a claim's name.
import server/scenarios
import ../main { commit, listing, preview, send, send_all, with_server }
import ./fixtures { open_acme }

with scenarios

test "UNGROUP takes each claim out of its incident, and UNDO leaves one as it's committed" {
  with_server(() => {
    open_acme()
    commit("ann", "acme", ["GROUP storm fire flood theft"])
    commit("ann", "acme", ["UNGROUP fire flood theft", "UNDO flood"])
    expect listing("ann", "CLAIMS acme") == """
      OK 3
      CLAIM fire 2026-02-01 30.00 - alpha=20.00 beta=0.00 customer=10.00
      CLAIM flood 2026-05-01 60.00 storm alpha=50.00 beta=0.00 customer=10.00
      CLAIM theft 2026-09-01 20.00 - alpha=10.00 beta=0.00 customer=10.00
      """
  })
}

// ## Incidents that have a claim's name

// This leaves fire and smoke in the incident fire.
fn open_mill() {
  send_all("ann", ["LOAD mill 2026-01-01 a 10 5000 80000"])
  commit("ann", "mill", ["ADD fire 2026-03-01 4000 fire", "ADD smoke 2026-03-02 4000 fire"])
}

test "a claim has to be in an incident that's named after it" {
  with_server(() => {
    send_all("ann", ["LOAD mill 2026-01-01 a 10 5000 80000", "BEGIN mill"])
    send_all("ann", ["ADD fire 2026-03-01 4000", "ADD smoke 2026-03-02 4000 fire"])
    rejection = send("ann", "PREVIEW")
    expect rejection.starts_with("ERR outside-incident fire ")
    expect rejection.contains("GROUP fire fire")
    expect send("ann", "COMMIT").starts_with("ERR no-preview ")

    send_all("ann", ["GROUP fire fire"])
    expect send("ann", "PREVIEW") == "OK 2" and send("ann", "COMMIT") == "OK"
    expect listing("ann", "CLAIMS mill") == """
      OK 2
      CLAIM fire 2026-03-01 4000.00 fire a=3990.00 customer=10.00
      CLAIM smoke 2026-03-02 4000.00 fire a=1010.00 customer=2990.00
      """
  })
}

test "a claim can't leave the incident that has its name while another is in it" {
  with_server(() => {
    open_mill()
    send_all("ann", ["BEGIN mill"])
    for request in ["UNGROUP fire", "GROUP blaze fire"] {
      send_all("ann", [request])
      expect send("ann", "PREVIEW").starts_with("ERR outside-incident fire ")
    }

    send_all("ann", ["GROUP blaze smoke"])
    expect listing("ann", "PREVIEW") == """
      OK 2
      LOSS fire 2026-03-01 4000.00 4000.00 fire blaze
      LOSS smoke 2026-03-02 4000.00 4000.00 fire blaze
      """
    send_all("ann", ["ROLLBACK"])
  })
}

test "an incident has to take in a colleague's new claim of the same name" {
  with_server(() => {
    open_mill()
    preview("ann", "mill", ["ADD leak 2026-05-01 100 storm"])
    commit("bob", "mill", ["ADD storm 2026-06-01 100"])
    expect send("ann", "COMMIT").starts_with("ERR stale ")
    expect send("ann", "PREVIEW").starts_with("ERR outside-incident storm ")

    send_all("ann", ["GROUP storm storm"])
    expect send("ann", "PREVIEW") == "OK 2" and send("ann", "COMMIT") == "OK"
    expect listing("ann", "CLAIMS mill").ends_with("""
      CLAIM leak 2026-05-01 100.00 storm a=90.00 customer=10.00
      CLAIM storm 2026-06-01 100.00 storm a=100.00 customer=0.00
      """)
  })
}

test "payments are judged before incidents, and the first claim that's left outside is named" {
  with_server(() => {
    open_mill()
    commit("ann", "mill", ["ADD leak 2026-05-01 100 storm", "ADD storm 2026-06-01 100 storm"])
    send_all("ann", ["BEGIN mill", "UNGROUP storm fire"])
    expect send("ann", "PREVIEW").starts_with("ERR outside-incident fire ")
    send_all("ann", ["PAY p1 leak a 2026-07-01 90.01"])
    expect send("ann", "PREVIEW").starts_with("ERR over-share leak a ")
    send_all("ann", ["UNDO leak", "UNDO fire"])
    expect send("ann", "PREVIEW").starts_with("ERR outside-incident storm ")
    send_all("ann", ["UNGROUP leak"])
    expect listing("ann", "PREVIEW") == """
      OK 2
      LOSS leak 2026-05-01 100.00 100.00 storm -
      LOSS storm 2026-06-01 100.00 100.00 storm -
      SHARE storm a 100.00 90.00 deductible a
      SHARE storm customer 0.00 10.00 deductible a
      """
    send_all("ann", ["ROLLBACK"])
  })
}
