// The domains that admins have marked as shared, now and on each day before.
import json { Json }
import time { Date }
import server/store { Table }
import ./names { Domain }
import ./paging { Listing, Paging, listing }

data Change { on: Date, is_shared: Bool }

// `changes` has each day's last one, oldest first.
data Mark { domain: Domain, changes: List<Change> }

// A mark that's removed keeps its row, for the histories.
pub type Marks { domains: Table<Text, Mark> = Table() }

pub Marks is store.Tables

pub fn Marks.new() -> Marks { Marks {} }

pub fn Marks.is_shared(self, name: Str) -> Bool {
  @domains.get(name) is some(mark) and mark.changes.last()?.is_shared == true
}

// Whether it was shared when that day ended.
pub fn Marks.was_shared(self, name: Str, date: Date) -> Bool {
  @domains.get(name) is some(mark)
    and mark.changes.last_where(change => change.on <= date)?.is_shared == true
}

// Adds or removes a mark. Returns false if there was nothing to change.
pub fn Marks.set(edit self, domain: Domain, is_shared: Bool, today: Date) -> Bool {
  claim result == ((old self).is_shared(domain.name) != is_shared)
  claim @is_shared(domain.name) == is_shared
  claim @domains.differs_only_at(old @domains, domain.name)
  claim if not result { identical(self, old self) }

  if @is_shared(domain.name) == is_shared { return false }

  // If the clock has been set back, this replaces the changes that it dated later too.
  var mark = @domains.get(domain.name) else Mark { domain, changes: [] }
  mark.changes.retain(change => change.on < today)
  mark.changes.push(Change { on: today, is_shared })
  @domains.put(domain.name, mark)
  true
}

pub data SharedDomain is Json { domain: Domain, since: Date }

pub fn Marks.page(self, paging: Paging) -> Listing<SharedDomain> {
  listing(@domains.all().page(paging.cursor, paging.limit, (_, mark) => mark.view()))
}

fn Mark.view(self) -> SharedDomain? {
  latest = try @changes.last()
  if latest.is_shared { SharedDomain { domain: @domain, since: latest.on } } else { none }
}
