// The banks that scenes start from. A `bank_of_…` has no roll call open, and a `drill_of_…` has.
import server/scenarios { TestClient, anonymous, checkpoint }
import ../state { Headcount, Name }
import ./accounts { joined_at, signed_in }
import ./drill { Drill }
import ./staff_list { add_branch, add_person, edit_person, set_address }

// Each bank has some of these people, and lists them in this order.
table Place | title: Name | staff: Str {
  petone    | "Petone"    | "ann bo cy di ed"
  karori    | "Karori"    | "fay gus hal"
  nelson    | "Nelson"    | "ida jay"
}

// Petone alone.
pub fn bank_of_four() -> Drill { bank_with(joined: "ann bo", not_joined: "cy di") }

// Three at Petone, and two at each of the others.
pub fn bank_of_seven() -> Drill {
  bank_with(joined: "ann bo cy fay ida jay", not_joined: "gus")
}

pub fn bank_of_nine() -> Drill {
  bank_with(joined: "ann bo cy di ed fay gus hal ida", petone_needs: 3)
}

// The whole of a bank where Karori can only be phoned. Fay has two numbers, and Gus has no address.
pub fn drill_of_five() -> Drill {
  bank = bank_with(joined: "ann bo cy", not_joined: "fay gus")
  edit_person(bank.planner, "fay", fay => {
    fay.phone = "+64 21 555 0144"
    fay.other_phone = "(04) 555-0145"
  })

  set_address(bank.planner, "gus", none)
  bank.start()
}

// One branch of the bank of seven.
pub fn drill_of_petone() -> Drill {
  bank = bank_of_seven()
  bank.start(:ticked([bank.petone]))
}

// Petone and Karori, in the bank of nine.
pub fn drill_of_eight() -> Drill {
  bank = bank_of_nine()
  bank.start(:ticked([bank.petone, bank.karori]))
}

// It has just the branches where these people work. Karori and Nelson each need one.
pub fn bank_with(joined: Str, not_joined: Str = "", petone_needs: Headcount = 2) -> Drill {
  planner = signed_in("admin")
  (with_account, without) = (joined.words().list(), not_joined.words().list())
  var branch_ids = Map<Place, Text>(), clients = Map<Text, TestClient>()
  for place in Place.all {
    names = place.staff.words().list().filter(it => with_account.has(it) or without.has(it))
    if names.is_empty() { continue }
    id = add_branch(planner, place.title, if place is :petone { petone_needs } else { 1 })
    branch_ids[place] = id
    for name in names {
      if with_account.has(name) {
        clients[name] = joined_at(name, id)
      } else {
        add_person(planner, Name(name), id)
      }
    }
  }

  Drill {
    planner,
    since: checkpoint(),
    petone: branch_ids.get(:petone) else "",
    karori: branch_ids.get(:karori) else "",
    nelson: branch_ids.get(:nelson) else "",
    ann: clients.get("ann") else anonymous(),
    bo: clients.get("bo") else anonymous(),
    cy: clients.get("cy") else anonymous(),
    fay: clients.get("fay") else anonymous(),
    ida: clients.get("ida") else anonymous(),
    jay: clients.get("jay") else anonymous(),
  }
}
