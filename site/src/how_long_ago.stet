// When something was done, kept up to date.
import locale
import widgets/relative_time { RelativeTime }

// For the first minute, RelativeTime says "now", which reads oddly after "objected".
pub view HowLongAgo(at: Moment) {
  var is_recent = Clock.now() < at + 1m

  task grow_old {
    run while @is_recent

    await sleep(at + 1m - Clock.now())
    @is_recent = false
  }

  if @is_recent {
    <time datetime="{at}" title={locale.date_time(at)}>"just now"</time>
  } else {
    <RelativeTime at={at} is_past={true}/>
  }
}
