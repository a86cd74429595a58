// The workbook: all that the specialist has entered.
import json { Json }
import ./names { Name }
import ./percents { Dose, Points }

pub data Book { recipes: List<Recipe> = [] }
pub Book is Json { is_saved = true }

pub data Recipe { name: Name, lines: List<RecipeLine> = [] }
pub data RecipeLine { name: Name, percent: Dose }

pub fn Recipe.total(self) -> Points { @lines.sum(line => Points(line.percent)) }
