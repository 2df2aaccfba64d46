// Reads the managers' tokens at startup.
import json
import settings
import server/config

const min_token_size = 16

// Guesses from the farm's own network aren't limited, so a short token stops the server. The
// message names no manager, since a name and a token may have been swapped.
pub fn from_env() -> config.Tokens {
  tokens = config.tokens_from_env("MANAGER_TOKENS")

  // `config` keeps only their hashes, so the sizes come from the setting that it has just accepted.
  setting = settings.secret("MANAGER_TOKENS") else panic("the setting has just been read")
  if not are_all_long(setting.expose()) {
    fail config.invalid("MANAGER_TOKENS", "each token has to be at least {min_token_size} bytes")
  }

  tokens
}

// The setting is either name:token pairs, or a JSON object whose keys are the tokens.
fn are_all_long(setting: Str) -> Bool {
  if setting.trim().starts_with("\{") {
    names = json.try_decode<Map<Text, Text>>(setting) else return false
    return names.all((token, _) => token.size >= min_token_size)
  }

  setting.split(',').all(pair => pair.cut(':') is (_, some(token)) and token.size >= min_token_size)
}

expect are_all_long("\{}")
