// A build report, for the scripts that make their own.
import json { Json }

pub data Report is Json { pages: List<Page>, modules: List<Listed> }
pub data Page { name: Text, entries: List<Text> }
pub data Listed { name: Text, bytes: Int, imports: List<Text> }
