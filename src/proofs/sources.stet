// Why one pass forward and one back leave just the sources.
part of sources
