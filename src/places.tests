import tzdata
import ./samples

// Every real place has changed its clocks, if only to leave solar time.
test "a zone is UTC or a real place's, and never a bare offset" {
  for name in tzdata.names() {
    loaded = tzdata.load(name) else panic("that's a zone")
    is_a_place =
      name.has('/') and loaded.next_change(samples.at("1800-01-01T00:00:00Z")) is not none
    expect (name, find_zone(name) is not none) == (name, is_a_place or name is "UTC" | "Etc/UTC")
  }
}
