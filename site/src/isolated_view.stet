// How a name, a title or a message's words are drawn. Within a string, use `isolated` instead.
import ../../share/isolation { contained }

// It has a direction of its own, and can't change the order of what's around it.
pub view Isolated(text: Str) { <bdi>{contained(text)}</bdi> }
