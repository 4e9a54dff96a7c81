// Where a set's files lie inside its folder.
import ./deliveries { File }

pub type Layout = by_slot | flat

// Both the preview and the staging take a file's path from here.
pub fn Layout.path_of(self, file: File) -> Text {
  claim if self is :by_slot { result == "{file.slot}/{file.name}" }
  claim if self is :flat { result == file.name }

  match self {
    :by_slot => "{file.slot}/{file.name}"
    :flat => file.name
  }
}
