// A day in the life of an office switch.

import netswitch { Address, Port, Settings, Switch, access, broadcast, frame, trunk }

const staff = 10
const guests = 20

const ann: Address = 0x02_00_00_00_00_0a
const bob: Address = 0x02_00_00_00_00_0b
const cat: Address = 0x02_00_00_00_00_0c
const gus: Address = 0x02_00_00_00_00_0d

// Gives the switch a frame, and prints where it goes. A simulator would queue `outgoing.bytes()`
// for whatever is at the other end of each cable.
fn show(edit switch: Switch, now: Duration, what: Str, port: Port, bytes: [u8]) {
  var exits = List<Text>()
  outcome = switch.receive(port, bytes, now, (exit, outgoing) => {
    exits.push(if outgoing.vlan_id() is some(id) { "{exit} (tag {id})" } else { "{exit}" })
  })

  verdict = match outcome {
    :forwarded(_) => "forwarded to {exits.join(", ")}"
    :flooded => "flooded to {exits.join(", ")}"
    :dropped(reason) => "dropped: {reason.name}"
    :bounced => "bounced: port {port} is suspended"
  }

  Console.print("  port {port}  {what.pad_end(24)}{verdict}")
}

fn main() {
  ports = [access(staff), access(staff), access(staff), access(guests), trunk([staff, guests])]
  var switch = Switch(ports, Settings { max_moves: 2 })

  Console.print("The switch learns from each sender.")
  show(edit switch, 0s, "Ann to Bob", 0, frame(bob, ann, "hello"))
  show(edit switch, 1s, "Bob to Ann", 1, frame(ann, bob, "hello"))
  show(edit switch, 2s, "Cat to Bob, by trunk", 4, frame(bob, cat, "hello", vlan: staff))
  show(edit switch, 3s, "Bob to Cat", 1, frame(cat, bob, "hello"))

  Console.print("Gus is a guest, and can't reach the staff.")
  show(edit switch, 4s, "Gus to Ann", 3, frame(ann, gus, "psst"))
  show(edit switch, 5s, "Gus, with a staff tag", 3, frame(ann, gus, "psst", vlan: staff))

  Console.print("Something on port 2 starts using Ann's address.")
  for now in [6000ms, 6010ms] {
    show(edit switch, now, "Ann to Bob", 0, frame(bob, ann, "it's me"))
    show(edit switch, now + 5ms, "Impostor to Bob", 2, frame(bob, ann, "no, it's me"))
  }

  show(edit switch, 7s, "Impostor to Bob", 2, frame(bob, ann, "hello?"))
  show(edit switch, 8s, "Bob to everyone", 1, frame(broadcast, bob, "lunch?"))

  Console.print("After lunch, Bob has been forgotten, and port 2 is back.")
  show(edit switch, 1h, "Ann to Bob", 0, frame(bob, ann, "hello again"))
}
