// A row of three stars, with those that were earned filled in.
import icons { Icon }

pub view Stars(count: Int) {
  <span class="stars" role="img" aria-label="{count} of 3 stars">
    for i in 0..3 {
      <Icon name={icons.star} class={if i < count { "earned" } else { "missed" }}/>
    }
  </span>
}
