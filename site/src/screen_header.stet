// The top of a stop's or a survey's screen: the way back, its name, and then its own controls.
import icons { Icon }
import unicode
import ./surveys { Survey }

// The way back leads to `parent`, or else to the first screen.
pub view ScreenHeader(
  name: Text,
  name_label: Str,
  rename_tip: Str,
  parent: Survey? = none,
  on.rename: Text,
  children: view(),
) {
  var draft: Text? = none

  // The name is saved as it's typed, unless it's blank.
  fn rename(typed: Text) {
    @draft = typed
    trimmed = unicode.trim(typed)
    if not trimmed.is_empty() { on.rename(trimmed) }
  }

  <title>"{name} · Dawn Bird Point Count"</title>
  <header>
    if parent is some(survey) {
      <BackLink href="?survey={survey.id}" aria-label="Back to {survey.name}"/>
    } else {
      <BackLink href="?" aria-label="All stops"/>
    }
    <h1>
      <input
        class="screen-only"
        aria-label={name_label}
        data-tip={rename_tip}
        value={@draft else name}
        on.input={rename(value)}
        on.blur={@draft = none}
      />
      <span class="paper-only">{name}</span>
    </h1>
    children()
  </header>
}

view BackLink(...a) {
  <a class="button ghost icon screen-only" ...><Icon name={icons.arrow_left}/></a>
}
