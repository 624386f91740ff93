// The domains that admins have marked as shared, now and on each day before.
import json { Json }
import time { Date }
import server/store { Table }
import ./domains { Domain }
import ./paging { Listing, Paging, listing }

data Change { on: Date, is_shared: Bool }

// `changes` has each day's last one, oldest first.
data Mark { domain: Domain, changes: List<Change> }

// A mark that's removed keeps its row, for the histories.
pub type Marks { domains: Table<Text, Mark> = Table() }

pub Marks is store.Tables

pub fn Marks.new() -> Marks { Marks {} }

pub fn Marks.is_shared(self, name: Str) -> Bool {
  @domains.get(name) is some(mark) and mark.changes.last()?.is_shared == true
}

// Whether the change that's being made has added or removed a mark.
pub fn Marks.have_changed(self, before: Marks) -> Bool {
  claim if @is_draft_of(before) and not result { @shares_the_same(before) }

  not @domains.all_changes(before.domains, (_, _, _) => false)
}

// Whether both are from one change to the store, which is all that `all_changes` can compare.
pub spec fn Marks.is_draft_of(self, before: Marks) -> Bool {
  @domains.has_same_origin(before.domains)
}

pub spec fn Marks.shares_the_same(self, other: Marks) -> Bool {
  every name: Text { @is_shared(name) == other.is_shared(name) }
}

// Whether it was shared when that day ended.
pub fn Marks.was_shared(self, name: Str, date: Date) -> Bool {
  @domains.get(name) is some(mark)
    and mark.changes.last_where(change => change.on <= date)?.is_shared == true
}

// A shared domain is nobody's parent.
pub spec fn Marks.parent_of(self, name: Str) -> Str? {
  claim if result is some(parent) { parent.size < name.size and parent.size <= Size.max_items() }

  parent = try domains.parent_of(name)
  if parent.size > Size.max_items() { return none }  // Only a proof's texts can be that long.
  if @is_shared(parent) { none } else { parent }
}

// Whether this is a sender, then its parent, and so on to where that line ends.
pub spec fn Marks.is_lineage(self, lineage: [Domain]) -> Bool {
  lineage.size > 0
    and (every i in 1..lineage.size { @parent_of(lineage[i - 1].name) == lineage[i].name })
    and @parent_of(lineage[lineage.size - 1].name) is none
}

pub fn Marks.lineage(self, sender: Domain) -> List<Domain> {
  claim @is_lineage(result) and result[0] == sender

  lineage_below(sender, name => @is_shared(name))
}

// A family is named by the domain where its lines of parents end.
pub fn Marks.head_of(self, sender: Domain) -> Domain {
  claim result.name == @family_of(sender.name)

  lineage = @lineage(sender)
  proof @lineage_is_in_one_family(lineage)
  lineage[lineage.size - 1]
}

pub spec fn Marks.family_of(self, name: Str) -> Str {
  claim domains.is_at_or_above(result, name)
  decreases name.size

  if @parent_of(name) is some(parent) { @family_of(parent) } else { name }
}

pub proof fn Marks.lineage_is_in_one_family(self, lineage: [Domain]) {
  require @is_lineage(lineage)

  claim every it in lineage { @family_of(it.name) == lineage[lineage.size - 1].name }

  if lineage.size > 1 { @lineage_is_in_one_family(lineage[1..]) }
}

pub proof fn Marks.same_marks_make_same_family(self, other: Marks, name: Str) {
  require @shares_the_same(other)

  claim @family_of(name) == other.family_of(name)
  decreases name.size

  if @parent_of(name) is some(parent) { @same_marks_make_same_family(other, parent) }
}

pub fn Marks.lineage_on(self, sender: Domain, date: Date) -> List<Domain> {
  lineage_below(sender, name => @was_shared(name, date))
}

fn lineage_below(sender: Domain, is_shared: fn(Str) -> Bool) -> List<Domain> {
  var lineage = sender.self_and_ancestors()
  if lineage[1..].find_where(it => is_shared(it.name)) is some(at) { lineage.truncate(at + 1) }
  lineage
}

// The domains that have ever been marked, on the way up from `a` and from `b` to where their lines
// meet. The two are in one family whenever none of these is shared.
pub fn Marks.between(self, a: Domain, b: Domain) -> List<Text> {
  var found = List<Text>(), lower: Str = a.name, other: Str = b.name
  while lower != other {
    if lower.size < other.size { swap(edit lower, edit other) }
    lower = lower.cut('.').1 else panic("the two are under one domain")
    if @domains.has(lower) { found.push_unique(lower) }
  }

  found
}

// Adds or removes a mark. Returns false if there was nothing to change.
pub fn Marks.set(edit self, domain: Domain, is_shared: Bool, today: Date) -> Bool {
  claim result == ((old self).is_shared(domain.name) != is_shared)
  claim @is_shared(domain.name) == is_shared
  claim @domains.differs_only_at(old @domains, domain.name)
  claim if not result { identical(self, old self) }

  // The change counts from today, and leaves the days before as they were.
  claim every date: Date {
    was = (old self).was_shared(domain.name, date)
    @was_shared(domain.name, date) == if result and date >= today { is_shared } else { was }
  }

  if @is_shared(domain.name) == is_shared { return false }

  // If the clock has been set back, this replaces the changes that it dated later too.
  var mark = @domains.get(domain.name) else Mark { domain, changes: [] }
  mark.changes.retain(change => change.on < today)
  mark.changes.push(Change { on: today, is_shared })
  @domains.put(domain.name, mark)
  true
}

pub data SharedDomain is Json { domain: Domain, since: Date }

pub fn Marks.page(self, paging: Paging) -> Listing<SharedDomain> {
  listing(@domains.all().page(paging.cursor, paging.limit, (_, mark) => mark.view()))
}

fn Mark.view(self) -> SharedDomain? {
  latest = try @changes.last()
  if latest.is_shared { SharedDomain { domain: @domain, since: latest.on } } else { none }
}
