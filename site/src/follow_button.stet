// The button that gives a raccoon the name tag, or takes it off.
import icons { Icon }
import ./cast { RaccoonId }
import ./following

// `on.follow` hears the tag go on, and not come off.
pub view FollowButton(raccoon: RaccoonId, name: Str, on.follow) {
  <button
    class="icon small"
    aria-label="Follow {name}"
    data-tip="Follow with a name tag"
    aria-pressed={following.followed == raccoon}
    on.click={
      following.toggle(raccoon)
      if following.followed == raccoon { on.follow() }
    }
  >
    <Icon name={icons.tag}/>
  </button>
}
