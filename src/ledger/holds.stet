// What a further batch holds, and a retraction frees.
part of ledger

// The complaints that one batch added to those that its day holds, less any since retracted.
data Hold { complaints: Count }

// Without a retracted complaint, the first hold that came after it would have had one fewer, and
// the rest as many. Returns false if there's no such hold.
fn Ledger.release(edit self, day: SendingDay, complaint_id: Str) -> Bool {
  [(key, hold)] =
    @holds.all().under(day).after((day.0, day.1, complaint_id)).limit(1).to_list() else return false

  left = hold.complaints - 1
  if left == 0 { @holds.remove(key) } else { @holds.put(key, Hold { complaints: left }) }
  true
}
