import icons { Icon }

pub view StarIcon(is_earned: Bool) {
  <span class="star" class.earned={is_earned}><Icon name={icons.star}/></span>
}
