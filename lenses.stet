// Lenses turn a restaurant's menu into an app's view, and carry edits back without losing anything
// that the view hides. Menus and views are JSON.

pub module

import ./core/archive
import ./core/bytecode
import ./core/conflicts
import ./core/lens
import ./core/patch
import ./core/plan
import ./core/refusal

pub type Plan = plan.Plan
pub type Test = plan.Test
pub type Uniqueness = bytecode.Uniqueness
pub type BadPlan = plan.BadPlan
pub type Mistake = plan.Mistake

pub type Lens = lens.Lens
pub type Split = lens.Split
pub type Patch = patch.Patch

pub type Refusal = refusal.Refusal
pub type Reason = refusal.Reason
pub type StaleMenu = patch.StaleMenu
pub type BadSideRecord = archive.BadSideRecord

pub type MergeFailure = lens.MergeFailure
pub type Conflict = conflicts.Conflict
pub type ConflictKind = conflicts.ConflictKind
