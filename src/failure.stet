// Why a run stopped, with the message for the editor. `main` gives each kind its exit code.
pub type Failure = bad_categories(Text) | no_match(Text) | bad_files(Text) | not_written(Text)
