// The text that a job marks its watermark records with, and its ids that aren't keys.
import ./forms { Form }

pub data Markers {
  watermark: Form? = none,            // Without a form, a record is a line `WATERMARK WINDOW`.
  ignore_after: List<List<u8>> = [],  // Each TEXT of --ignore-after.
}
