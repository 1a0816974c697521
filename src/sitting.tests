// Only this file can see into a Sitting, so the tests in tests/ look through here.
pub fn app_of(sitting: Sitting) -> read App { sitting.app }
