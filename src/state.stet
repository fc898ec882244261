// What the server saves. Rows are held in memory, and each change is synced to a log on disk before
// the reply is sent. rules.stet has what every change must follow.
part roll, roll/assignees, roll/deadlines, roll/enrolling, roll/reports, roll/timeline
part rules, rules/addresses, rules/callers, rules/news, rules/roll_calls, rules/staff_list

import calls
import email { Email }
import json { Json }
import unicode
import server/members
import server/private_rows { Private }
import server/saved_state
import server/store
import ../share/coverage { Coverage }
import ../share/occasion { Occasion }
import ../share/phone { Phones }
import ../share/spacing
import ../share/status { Condition, Outcome }
import ./entry { Entry, Report, Reporter }
import ./fairness
import ./roles { Role }
import ./sharing { Assignee }

// A form shows the message that follows each `where`.
pub type Name = Text
  where not it.is_blank() and it.char_count() <= 100, "Enter a name of up to 100 characters."

pub type Headcount = Int where 1 <= it <= 9_999, "Enter a number from 1 to 9,999."

// `needed` is how many people it takes to open the branch.
pub data Branch { name: Name, needed: Headcount }

pub data BranchIndexes { name: store.Index<Text> }

pub BranchIndexes is store.Indexes<Text, Branch> {
  fn add_keys(edit self, _id: Text, branch: Branch) {
    // This can't be unique, since an earlier release saved names that differ only by their spaces.
    @name.add(branch_key(branch.name))
  }
}

// Two names are one branch's if this is the same for both.
pub fn branch_key(name: Str) -> Text { unicode.name_key(spacing.single_spaced(name)) }

// Someone on the staff list, who may or may not have an account.
pub data Employee { name: Name, branch_id: Text, email: Email? }

pub data StaffIndexes { email: store.Index<Text>, branch: store.Index<Text> }

pub StaffIndexes is store.Indexes<Text, Employee> {
  fn add_keys(edit self, _id: Text, employee: Employee) {
    if employee.email is some(address) { @email.add_unique("{address}") }
    @branch.add(employee.branch_id)
  }
}

// Someone who can sign in. They're the employee who has the same address, if there is one.
pub data Account { name: Name, email: Email }

pub data AccountIndexes { email: store.Index<Text> }

pub AccountIndexes is store.Indexes<Text, Account> {
  fn add_keys(edit self, _id: Text, account: Account) { @email.add("{account.email}") }
}

pub type State {
  pub accounts: store.Table<Text, Account, store.InMemory, AccountIndexes> = store.Table(),
  pub branches: store.Table<Text, Branch, store.InMemory, BranchIndexes> = store.Table(),
  pub staff: store.Table<Text, Employee, store.InMemory, StaffIndexes> = store.Table(),
  pub phones: store.Table<Text, Private<Phones>> = store.Table(),  // by employee id

  // The roll call that's open, and its rows, which are by employee id.
  pub roll_call: RollCall? = none,
  pub roll: store.Table<Text, Entry> = store.Table(),
  pub assignees: store.Table<Text, Assignee, store.InMemory, AssigneeIndexes> = store.Table(),

  // When each caller was last given each person. They may report on them even after the call moves.
  pub asked: store.Table<(Text, Text), Moment> = store.Table(),

  // By roll call, employee and the order in which things happened.
  pub timeline: store.Table<(Text, Text, Text), Private<Event>> = store.Table(),
  pub past: store.Table<Text, PastRollCall> = store.Table(),
}

pub State is store.Tables

pub const database = saved_state.Database<State>.new()

// Users sign in with an email address that they've shown is theirs. Their session is in a cookie.
pub const store_options: saved_state.Options = saved_state.Options {
  members: members.Options {
    token_transport: :cookie,
    names: :confirmed_emails,
    // Months pass between drills, and an earthquake is no time to look for a password.
    lifetime: 24h * 365,
    idle_timeout: 24h * 365,
    top_role: Role.planner.rank(),  // so that a planner who leaves can be removed by another
  },
}

// Returns the ids of the branches that have this name, however it's capitalized or spaced. There's
// only more than one if an earlier release saved them.
pub fn State.branches_named(self, name: Str) -> List<Text> {
  @branches.all_with_key(it => it.name, branch_key(name)).keys()
}

pub fn State.branch_name(self, id: Str) -> Text {
  @branches.get(id)?.name else panic("a branch that has staff isn't deleted")
}

pub spec fn State.has_staff(self, branch_id: Text) -> Bool {
  any _, employee in @staff.contents() { employee.branch_id == branch_id }
}

pub fn is_same_address(a: Email?, b: Email?) -> Bool {
  a is some(first) and b is some(second) and "{first}" == "{second}"
}

// Returns the id of the employee who has this address.
pub fn State.employee_at(self, address: Email) -> Text? {
  claim every id: Text {
    (result == id) == is_same_address(@staff.row(id)?.email, address)
  }

  (id, _) = try @staff.find(it => it.email, "{address}")
  id
}

// Returns the id of the employee whose account this is.
pub fn State.employee_of(self, account_id: Str) -> Text? {
  claim every id: Text {
    (result == id) == is_same_address(@staff.row(id)?.email, @accounts.row(account_id)?.email)
  }

  @employee_at((try @accounts.get(account_id)).email)
}

// Returns the ids of the accounts that have this address.
pub fn State.accounts_at(self, address: Email) -> List<Text> {
  claim every id: Text {
    result.has(id) == is_same_address(@accounts.row(id)?.email, address)
  }

  claim result.is_empty()
    == every id: Text { not is_same_address(@accounts.row(id)?.email, address) }

  @accounts.all_with_key(it => it.email, "{address}").keys()
}

// Everyone who was on the list before still has their account.
pub spec fn State.keeps_listed_accounts(self, before: State) -> Bool {
  every id: Text, employee_id: Text {
    if is_same_address(before.staff.row(employee_id)?.email, before.accounts.row(id)?.email) {
      @accounts.row(id) == before.accounts.row(id)
    }
  }
}

// It may be disabled, or only an invitation.
pub fn State.has_account(self, employee: Employee) -> Bool {
  employee.email is some(address) and @accounts.count_by(it => it.email, "{address}") > 0
}

// Whether they can sign in, and so answer for themselves.
pub fn State.has_joined(self, everyone: members.Members, employee: Employee) -> Bool {
  address = employee.email else return false
  @accounts_at(address)
    .any(id => everyone.get(id) is some(it) and not it.disabled and not it.invited)
}
