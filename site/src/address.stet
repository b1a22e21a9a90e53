// Which stop or survey the page's address names.
import router

pub live stop_id = router.query("stop")
pub live survey_id = router.query("survey")

pub fn go_to_stop(id: Str) { router.push("?stop={id}") }

pub fn go_to_survey(id: Str) { router.push("?survey={id}") }
