// Rebuilds whole containers from slots, by joining the halves of the long ones.
import ./plan { Address, Bay, Cargo, ContainerNumber, Cover, Voyage, lies_across }

// A lone half is one whose other half isn't in the slot where it should be.
pub table Shape | label: Str {
  short         | "short"
  long          | "long"
  lone_fore     | "unmatched fore half"
  lone_aft      | "unmatched aft half"
}

// A long container's `address` is the slot of its fore half. `call` is as in Cargo.
pub data Container { address: Address, shape: Shape, number: ContainerNumber, call: Size }
  where shape != :long or address.bay <= 97

// The bay of the last slot that the plan records it in.
pub fn Container.last_bay(self) -> Bay {
  if @shape == :long { @address.bay + 2 } else { @address.bay }
}

pub fn Container.last_slot(self) -> Address { Address { ..@address, bay: @last_bay() } }

// As planners do, this names a long container by the even bay between its two slots.
pub fn Container.place(self) -> Text { @address.text_in_bay((@address.bay + @last_bay()) / 2) }

pub fn Container.describe(self, voyage: Voyage) -> Text {
  "{@place()} {@number} {@shape.label} for {voyage[@call]}"
}

// Whether the cover lies across either of its slots.
pub fn Container.meets(self, cover: Cover) -> Bool {
  claim result == any slot: Address { fills(self, slot) and lies_across(cover, slot.bay, slot.row) }

  prove fills(self, @address) and fills(self, @last_slot())
  cover.spans(@address.bay, @address.row) or cover.spans(@last_bay(), @address.row)
}

// Whether the plan records this container in that slot.
pub spec fn fills(container: Container, slot: Address) -> Bool {
  slot == container.address or (container.shape == :long and is_next_aft(container.address, slot))
}

pub spec fn is_next_aft(fore: Address, aft: Address) -> Bool {
  aft.bay == fore.bay + 2 and aft.row == fore.row and aft.tier == fore.tier
}

// Whether two slots hold the two halves of one container.
pub spec fn are_halves(slots: Map<Address, Cargo>, fore: Address, aft: Address) -> Bool {
  is_next_aft(fore, aft)
    and slots.get(fore) is some(front)
    and slots.get(aft) is some(back)
    and front.part == :fore
    and back.part == :aft
    and front.number == back.number
}

// The slot in the next bay, or the same one if that would be off the ship.
pub spec fn toward_bow(slot: Address) -> Address {
  if slot.bay > 1 { Address { ..slot, bay: slot.bay - 2 } } else { slot }
}

pub spec fn toward_stern(slot: Address) -> Address {
  if slot.bay < 99 { Address { ..slot, bay: slot.bay + 2 } } else { slot }
}

pub spec fn is_joined_fore(slots: Map<Address, Cargo>, slot: Address) -> Bool {
  are_halves(slots, slot, toward_stern(slot))
}

pub spec fn is_joined_aft(slots: Map<Address, Cargo>, slot: Address) -> Bool {
  are_halves(slots, toward_bow(slot), slot)
}

// Whether the slots say all that this container does.
pub spec fn is_recorded(slots: Map<Address, Cargo>, container: Container) -> Bool {
  slot = container.address
  cargo = slots.get(slot) else return false
  container.number == cargo.number and match container.shape {
    :short => cargo.part == :short and container.call == cargo.call
    :long => is_joined_fore(slots, slot)
      and slots.get(toward_stern(slot)) is some(aft)
      and container.call == min(cargo.call, aft.call)
    :lone_fore =>
      cargo.part == :fore and not is_joined_fore(slots, slot) and container.call == cargo.call
    :lone_aft =>
      cargo.part == :aft and not is_joined_aft(slots, slot) and container.call == cargo.call
  }
}

pub fn join(slots: Map<Address, Cargo>) -> List<Container> {
  // Each filled slot belongs to exactly one container.
  claim every slot, _ in slots {
    any container in result { fills(container, slot) }
  }

  claim every i, first in result {
    every j, second in result {
      every slot: Address {
        if fills(first, slot) and fills(second, slot) { i == j }
      }
    }
  }

  // No container is made up or given the wrong shape, number or port.
  claim every container in result { is_recorded(slots, container) }

  // Two halves that match are always one container.
  claim every fore: Address {
    every aft: Address {
      if are_halves(slots, fore, aft) {
        any container in result { fills(container, fore) and fills(container, aft) }
      }
    }
  }

  var containers = List<Container>()
  for address, cargo in slots {
    invariant every container in containers {
      not _rest.has(container.address) and is_recorded(slots, container)
    }

    invariant every slot, _ in slots {
      _rest.has(slot)
        or is_joined_aft(slots, slot)
        or any container in containers { container.address == slot }
    }

    if container_at(slots, address, cargo) is some(container) { containers.push(container) }
  }

  containers
}

// Returns the container that begins in this slot. That's none for the aft half of a whole one.
fn container_at(slots: Map<Address, Cargo>, address: Address, cargo: Cargo) -> Container? {
  proved require slots.get(address) == cargo
  claim (result is none) == is_joined_aft(slots, address)
  claim if result is some(container) {
    container.address == address and is_recorded(slots, container)
  }

  partner = other_half(slots, address, cargo)
  shape: Shape = match cargo.part {
    :short => :short
    :fore => if partner is none { :lone_fore } else { :long }
    :aft => if partner is none { :lone_aft } else { return none }
  }

  // If the halves name different ports, the earlier one keeps the box from being carried too far.
  call = if partner is some(half) { min(cargo.call, half.call) } else { cargo.call }
  Container { address, shape, number: cargo.number, call }
}

pub fn other_half(slots: Map<Address, Cargo>, address: Address, cargo: Cargo) -> read Cargo? {
  if cargo.part == :short { return none }
  bay = try Bay.of(if cargo.part == :fore { address.bay + 2 } else { address.bay - 2 })
  half = try slots.get(Address { ..address, bay })
  if half.number == cargo.number and half.part != :short and half.part != cargo.part {
    half
  } else {
    none
  }
}
