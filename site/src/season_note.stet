// Says which counts the figures on a screen come from.
import widgets/relative_time { RelativeTime }
import ../../src/season

pub view SeasonNote() {
  live counted = Server.season.last_counted()

  if @counted is some(some(last)) {
    <p class="muted season-note">
      if last.season is some(name) {
        "{name}: sales counts updated "
      } else {
        "Sales counts updated "
      }
      <RelativeTime at={last.at} is_past={true}/>
    </p>
  }
}
