// The options that the rules depend on, in the one shape in which main hands them on.
import ./eras
import ./phrases { Phrases }
import ./rotation

pub data Choices {
  limits: eras.Limits,
  phrases: Phrases = Phrases {},
  file_order: rotation.Order = :by_name,
}
