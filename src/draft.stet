// What a transaction has read and changed so far. Nobody else sees it until it commits, so aborting
// a transaction only takes throwing its draft away.
import ./script { Action }
import ./store { Changes, Records }

// `value` is none if the key was missing.
pub data Reading { key: Text, value: Text? }

pub data Draft { readings: List<Reading> = [], changes: Changes = Map() }

// Why an `add` couldn't be done. Each case holds the key.
pub type BadSum = not_a_number(Text) | out_of_range(Text)

// Does one step. `records` has what's been committed.
pub fn Draft.perform(edit self, action: Action, records: Records) {
  match action {
    :read(key) => @readings.push(Reading { key, value: @value_of(key, records) })
    :set(key, value) => @changes[key] = some(value)
    :delete(key) => @changes[key] = none
    :add(key, amount) => {
      text = @value_of(key, records) else "0"
      number = text.to_int() else fail BadSum.not_a_number(key)
      sum = number.checked_add(amount) else fail BadSum.out_of_range(key)
      @changes[key] = some("{sum}")
    }
    :work => {}
  }
}

fn Draft.value_of(self, key: Str, records: Records) -> Text? {
  if @changes.get(key) is some(change) { change } else { records.get(key) }
}
