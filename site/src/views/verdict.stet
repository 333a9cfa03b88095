// A verdict on one kind of background, as the notebook and the comparison show it.
import icons { Icon }

pub view VerdictText(words: Str, is_firm: Bool) {
  if is_firm {
    <strong class="firm"><Icon name={icons.eye}/>{words}</strong>
  } else {
    {words}
  }
}
