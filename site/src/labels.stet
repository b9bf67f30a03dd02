// The words, colors and icons for how a review stands.
import icons { Icon }
import ../../share/review { Stage, Standing }

pub table stage_label(stage: Stage) -> Str {
  :draft     => "Draft"
  :in_review => "In review"
  :ready     => "Ready to accept"
  :accepted  => "Accepted"
}

pub view StageBadge(stage: Stage) {
  <span
    class="badge"
    class.primary={stage is :in_review}
    class.success={stage is :ready | :accepted}
  >
    if stage is :accepted { <Icon name={icons.lock}/> }
    {stage_label(stage)}
  </span>
}

// These follow a reviewer's name.
pub table standing_label(standing: Standing) -> Str {
  :unread                                  => "to read"
  :changed or :moved or :moved_and_changed => "to reread"
  :objected                                => "objects"
  :answered                                => "has a reply"
  :approved                                => "approved"
}

pub table reason_to_read(standing: Standing, is_struck: Bool) -> Str {
  :objected          | _     => "A reviewer objects"
  :answered          | _     => "The author replied"
  :moved             | _     => "Moved since you judged it"
  :moved_and_changed | false => "Moved and changed since you judged it"
  :moved_and_changed | true  => "Moved, and the author wants to remove it"
  _                  | true  => "The author wants to remove it"
  :changed           | false => "Changed since you judged it"
  _                  | false => "New to you"
}

pub view StandingIcon(standing: Standing) {
  <span class="standing-icon is-{standing.name}">
    match standing {
      :unread => <Icon name={icons.circle_dashed}/>
      :changed => <Icon name={icons.refresh_cw}/>
      :moved | :moved_and_changed => <Icon name={icons.arrow_up_down}/>
      :objected => <Icon name={icons.message_square_warning}/>
      :answered => <Icon name={icons.reply}/>
      :approved => <Icon name={icons.circle_check}/>
    }
  </span>
}
