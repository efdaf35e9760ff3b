// What a port may be called. The rule is the same for a folder, for `--port` and for a dispute.
import printf
import ./layout

pub type PortName = Text where is_port_name(it), "can't be the name of a port's folder"

// In a list of disputes, * stands for all ports.
pub fn is_port_name(name: Str) -> Bool {
  name is not "" | "*"
    and not name.contains("/")
    and not layout.is_ignored(name)
    and printf.replace_control_chars(name) == name
}
