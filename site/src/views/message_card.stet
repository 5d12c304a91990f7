// The frame round each draft under "Messages", which its move in "What to do next" links to.
import icons { Icon }
import ../rules/application { Application }
import ../rules/plan { Outlook }

pub view MessageCard(
  to: Application,
  outlook: Outlook,
  icon: icons.Drawing,
  heading: Str,
  children: view(),
  ...article,
) {
  <article ... id="message-{to.id}" class="request paper" data-outlook={outlook}>
    <h3><Icon name={icon}/>{heading}</h3>
    children()
  </article>
}
