// The page's state, and all that can change it.
import ./rules/job { Job }
import ./rules/visits

pub var current = Job(visits.cottage())

pub live home = @current.visit.home
pub live settings = @current.settings
pub live flow = @home.flow(@settings.notches)
