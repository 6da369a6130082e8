# mendquotes

Repairs email replies whose quoted lines were broken by successive mail programs.
